// Claims about several calls, which are made as a user would make them.

import ./ordermon { Checker, Event, InvalidEvent }

// A reused address counts as a new object.
pub fn reuse_makes_a_new_object(
  edit checker: Checker,
  event: Event,
  address: u64,
  other: u64?,
  reused: u64,
) -> Bool fails InvalidEvent {
  claim if succeeds and (reused == address or reused == other) { result }

  earlier = checker.object_at(reused)
  checker.free(reused)
  checker.observe(event, address, other)
  checker.object_at(reused) is some(later) and later != earlier
}

// So does one that the next run uses, though its events are numbered from 1 again.
pub fn next_run_makes_a_new_object(
  edit checker: Checker,
  event: Event,
  address: u64,
  other: u64?,
  reused: u64,
) -> Bool fails InvalidEvent {
  claim if succeeds and (reused == address or reused == other) { result }

  earlier = checker.object_at(reused)
  checker.finish()
  checker.observe(event, address, other)
  checker.object_at(reused) is some(later) and later != earlier and later.first_event == 1
}
