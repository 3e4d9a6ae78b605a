import system { FakeLog, FakeStdout }

test "the show has its four mistakes, and no others" {
  var stdout = FakeStdout.new()
  code = with Console = edit stdout, Log = FakeLog.new() { main() }
  expect code == 0
  expect stdout.out.utf8_lossy().trim_end() == """
    The curtain rises. (6 monitors)
    The chandelier comes down before the ghost's trap has closed. (6 monitors)
        no_move_over_an_open_trap was broken by trap 0x300#4 and winch 0x240#2
          event 4: open(0x300#4)
          event 5: move(0x240#2)
    The fly desk takes the chandelier, which the floor desk still owns. (8 monitors)
        one_owner was broken by winch 0x240#2
          event 2: attach(0x140#2, 0x240#2)
          event 7: attach(0x100#1, 0x240#2)
    The floor desk is released. The curtain isn't its winch, and may move. (7 monitors)
    The chandelier goes back up. (7 monitors)
        no_move_after_release was broken by controller 0x140#2 and winch 0x240#2
          event 2: attach(0x140#2, 0x240#2)
          event 8: release(0x140#2)
          event 10: move(0x240#2)
    A new winch gets the chandelier's address, and none of its past. (6 monitors)
    The ghost leaves by its trap, which is still open when the show ends. (0 monitors)
        closed was broken by trap 0x300#4
          event 13: open(0x300#4)
          after event 13: end of run
    """
}
