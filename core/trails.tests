import random
import ./memory { Ram }

fn Trails.numbers(self, monitor: Monitor) -> List<Int> { @steps(monitor).map(step => step.number) }

// Moves a monitor through some states, by events that are numbered from `first_number`.
fn Trails.walk(edit self, edit monitor: Monitor, states: [State], first_number: Int) {
  for at, state in states {
    monitor = @advance(monitor, state, Step { number: first_number + at, input: 0 }, false)
  }
}

test "a round trip is left out of the trail" {
  var trails = Trails<Ram>.new(3), monitor = fresh
  trails.walk(edit monitor, [1, 2, 3, 1, 1, 2], 1)
  expect trails.state(monitor) == 2
    and trails.numbers(monitor) == [1, 6]
    and trails.link_count() == 1

  trails.walk(edit monitor, [start], 7)
  expect monitor == fresh and trails.link_count() == 0
}

test "a copy shares the trail so far, and then goes its own way" {
  var trails = Trails<Ram>.new(3), original = fresh
  trails.walk(edit original, [1, 2], 1)
  var branch = trails.share(original)
  expect trails.agree(original, branch) and trails.link_count() == 1

  trails.walk(edit branch, [3], 3)
  trails.walk(edit original, [start], 4)
  expect trails.numbers(branch) == [1, 2, 3] and trails.link_count() == 2

  trails.release(branch)
  expect trails.link_count() == 0
}

test "monitors agree only if the same events moved them" {
  var trails = Trails<Ram>.new(3), one = fresh, twin = fresh, later = fresh, longer = fresh
  trails.walk(edit one, [2], 2)
  trails.walk(edit twin, [2], 2)
  trails.walk(edit later, [2], 3)
  trails.walk(edit longer, [1, 2], 1)
  expect trails.agree(one, twin)
  expect not trails.agree(one, later) and not trails.agree(one, fresh)
  expect not trails.agree(one, longer) and not trails.agree(longer, one)
}

test "a first step is kept whole, whether or not it fits in a word" {
  number = each(1, (1 << 48) - 1, 1 << 48)
  step = Step { number, input: each(u32(0), 255, 256) }
  state = each(u32(1), 253, 254, 255, 256)
  var trails = Trails<Ram>.new(256)
  monitor = trails.advance(fresh, state, step, false)
  twin = trails.advance(fresh, state, step, false, leader: monitor)
  expect has_steps(monitor) and trails.state(monitor) == state and trails.steps(monitor) == [step]
  expect trails.agree(monitor, twin)
}

type Few = u8 where it < 4
type Change = advance(Few, Few, Few) | copy_over(Few, Few)

test "shared trails match separate lists, and nothing leaks" (
  changes: List<Change>,
  fail_lines: [Bool; 4],
) {
  // Each list holds the states of a trail, with the number of the event that led to each.
  var lists = List.filled(4, List.filled(1, (start, 0)))
  var kept = List.filled(4, List<Int>())
  var trails = Trails<Ram>.new(3), monitors = List.filled(4, fresh)
  for done, change in changes {
    number = done + 1
    match change {
      :advance(first, second, state) => for who in Set.of([first, second]) {
        step = Step { number, input: 0 }
        leader = if who == first { fresh } else { monitors[first] }
        monitors[who] = trails.advance(monitors[who], state, step, fail_lines[state], leader)
        if lists[who].last()?.0 != state {
          whole = lists[who] + [(state, number)]
          at = whole.find_where(visit => visit.0 == state) else panic("the last one is")
          lists[who] = whole[..at + 1]
          kept[who] =
            (if fail_lines[state] { whole } else { lists[who] })[1..].map(visit => visit.1)
        }
      }
      :copy_over(who, source) => {
        shared = trails.share(monitors[source])
        trails.release(replace(edit monitors[who], shared))
        lists[who] = lists[source]
        kept[who] = kept[source]
      }
    }

    for who, monitor in monitors {
      expect trails.numbers(monitor) == kept[who]
      expect trails.agree(monitor, monitors[0]) == (lists[who] == lists[0])
      expect (monitor == monitors[0]) == (kept[who] == kept[0])
    }
  }

  for monitor in monitors { trails.release(monitor) }
  expect trails.link_count() == 0
}

test "each state on a long trail is found where it is, and no other is found" (seed: u64) {
  var rng = random.new(seed)
  state_count = 2 + rng.below(130)
  var trails = Trails<Ram>.new(u32(state_count - 1)), monitor = fresh

  // This has the states of the trail, each with the monitor as it was there.
  var visits: List<(State, Monitor)> = [(start, fresh)]
  for number in 1..=300 {
    to = u32(rng.below(state_count))
    at = visits.find_where(visit => visit.0 == to)
    if at is not none and rng.below(20) > 0 { continue }

    trails.walk(edit monitor, [to], number)
    if at is some(earlier) { visits.truncate(earlier + 1) } else { visits.push((to, monitor)) }
    known = Map.of_pairs(visits)
    for state in start..u32(state_count) {
      expect trails.back_to(monitor, state) == (known.get(state) else fresh)
    }
  }
}
