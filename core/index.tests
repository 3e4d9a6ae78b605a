import ./memory { Ram }

// Keys whose hashes start with four ones, so that they crowd the last buckets and spill into the
// first, and whose tags are among the lowest few.
fn crowded_keys() -> List<u64> {
  var keys = List<u64>(), key: u64 = 0
  while keys.size <= 40 {
    if hash_of(key) >> 60 == 15 and tag_of(hash_of(key)) < 5 { keys.push(key) }
    key += 1
  }

  keys
}

const crowded = crowded_keys()
const spaced = List.filled_by(41, n => u64(n * 64))

// Adds each row that isn't in the index, and removes each one that is.
fn toggle(keys: [u64], ids: [Id]) {
  var index = Index<Ram>.new(), present = Set<Id>()
  for id in ids {
    if present.has(id) {
      index.remove(keys[id], id)
      _ = present.swap_remove(id)
    } else {
      index.add(keys[id], id, row => keys[row])
      present.add(id)
    }

    expect index.count == present.size
    for row, key in keys {
      expect index.find(key, other => keys[other]) == if present.has(u32(row)) { row } else { 0 }
      expect index.guess(key) == no_row or present.has(index.guess(key))
    }
  }
}

test "an index finds just the rows that were added and not removed" (picks: List<u8>) {
  for keys in [crowded, spaced] { toggle(keys, picks.map(pick => u32(1 + pick % 40))) }
}

test "a crowded index can be filled, emptied and filled again" {
  toggle(crowded, List.filled_by(120, n => u32(1 + n % 40)))
}

test "a guess is nearly always right, however the keys are spaced" {
  spacing = each(u64(1), 16, 48, 4096, 46_368, 1 << 32, 1 << 52)
  var index = Index<Ram>.new()
  for id in u32(1)..=3_000 { index.add(id * spacing, id, row => row * spacing) }
  expect List.filled_by(3_000, n => index.guess(u64(n + 1) * spacing) == n + 1).count(x => x)
    > 2_880
}
