// Finds a state on a trail without going through all of it.
//
// Each step has to know whether its state is on the trail already, and a rule that counts has long
// trails. So a trail is also a search tree. A link has a fork for each bit of its state, which
// leads to the latest earlier step whose state differs in that bit, and in none above it.
//
// A fork holds the link after the step that it leads to, since that step may not have one, or else
// it's `no_row`.

part of trails

type Bit = Int where 0 <= it < 32

// Returns the part of a trail that led to this state, or `fresh` if it doesn't pass through it.
inline fn Trails.back_to(self, trail: Monitor, state: State) -> Monitor {
  claim result == fresh or @is_in(result, state)

  // Each fork puts at least one more bit right, however long the trail is.
  var earlier = trail
  for _ in 0..=@state_bits {
    if not has_steps(earlier) { break }
    differences = @state(earlier) ^ state
    if differences == 0 { return earlier }
    earlier = @origin(@fork(earlier, differences.bit_width() - 1))
  }

  fresh
}

inline fn Trails.set_forks(edit self, link: Id, state: State) {
  claim @links.differs_only_at(old @links, link, forks_field, 4 * @state_bits)

  // `nearest` is the latest step whose state is the same in the bits that are done.
  var after = link, nearest = @origin(link)
  var differences = @state(nearest) ^ state
  for bit in reverse 0..@state_bits {
    var fork = @fork(nearest, bit)
    if (differences >> bit) & 1 == 1 {
      swap(edit fork, edit after)
      nearest = @origin(after)
      differences = @state(nearest) ^ state
    }

    @links.set32(link, forks_field + 4 * bit, fork)
  }
}

inline fn Trails.fork(self, monitor: Monitor, bit: Bit) -> Id {
  if is_linked(monitor) { @links.get32(link_of(monitor), forks_field + 4 * bit) } else { no_row }
}
