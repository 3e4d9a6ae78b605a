// The rules that more than one file of tests uses. This isn't a .tests file, so that the scripts in
// test/ can import it too.

pub const stage_rules: Str = embed "../demo/stage.rules"

pub const closed = """
  rule closed(trap)
    shut: open(trap)  -> open
    open: close(trap) -> shut
    open: freed(trap) -> fail then shut
    open: at end      -> fail
  """

pub const orphaned = """
  rule orphaned(controller, winch)
    apart:  attach(controller, winch) -> owned
    owned:  detach(controller, winch) -> apart
    owned:  freed(controller)         -> orphan
    orphan: move(winch)               -> fail
    orphan: freed(winch)              -> fail
  """

pub const hole = """
  rule hole(trap, winch)
    shut: open(trap)   -> open
    open: freed(trap)  -> lost
    lost: fence(winch) -> done
    lost: move(winch)  -> fail
    lost: at end       -> fail
  """

pub const returned = """
  rule returned(controller, winch)
    apart: attach(controller, winch) -> owned
    owned: detach(controller, winch) -> apart
    owned: at end                    -> fail
  """

pub const homed = """
  rule homed(controller, winch)
    apart:  attach(controller, winch) -> adrift
    adrift: home(controller)          -> apart
    adrift: move(winch)               -> fail
  """

pub const held = """
  rule held(controller, winch)
    apart:    attach(controller, winch) -> owned
    owned:    detach(controller, winch) -> apart
    owned:    release(controller)       -> released
    released: move(winch)               -> fail
  """

pub const ticking = """
  rule ticking(controller, winch)
    apart:    attach(controller, winch) -> owned
    owned:    detach(controller, winch) -> apart
    owned:    release(controller)       -> released
    released: move(winch)               -> fail
    released: tick(controller)          -> fail
  """

pub const open_traps = """
  rule no_move_over_an_open_trap(trap, winch)
    shut: open(trap)  -> open
    open: close(trap) -> shut
    open: move(winch) -> fail
  """

pub const scrapped = """
  rule scrapped(controller, winch)
    apart:    attach(controller, winch) -> owned
    owned:    release(controller)       -> released
    owned:    scrap(winch)              -> done
    released: move(winch)               -> fail
  """

// What a filler rule is about. Rules about pairs take two flags each, and the others take one.
pub type Filler = about_one | about_pairs

// Rules that no test's events reach. A few dozen of them use up an object's flags.
pub fn filler_rules(kind: Filler, count: Size) -> Text {
  rules = List.filled_by(count, n => match kind {
    :about_one => "rule other_{n}(a)\ns: go(a) -> t\nt: x_{n}(a) -> fail\n"
    :about_pairs =>
      "rule other_{n}(a, b)\ns: link_{n}(a, b) -> t\nt: x_{n}(a) -> u\nu: y_{n}(b) -> fail\n"
  })

  rules.join("")
}
