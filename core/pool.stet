// A list of records whose places are used again, so that a run in a steady state never allocates.

pub type Id<T> { position: u32 }

pub fn Id.number(self) -> u32 { @position }

pub type Pool<T: Plain> { items: List<T>, spare: List<u32> }

pub fn Pool.new() -> Pool<T> { Pool { items: [], spare: [] } }

// The number of records in use.
pub fn Pool.count(self) -> Int { @items.size - @spare.size }

pub inline fn Pool.at(self, id: Id<T>) -> edit T { @items[id.position] }

pub inline fn Pool.add(edit self, item: T) -> Id<T> {
  if @spare.pop() is some(position) {
    @items[position] = item
    return Id { position }
  }

  @items.push(item)
  Id { position: u32(@items.size - 1) }
}

// The id mustn't be used afterward, since it will stand for the next record that's added.
pub inline fn Pool.remove(edit self, id: Id<T>) { @spare.push(id.position) }

test "a removed record's place is used again" {
  var pool = Pool<Int>.new()
  first = pool.add(1)
  second = pool.add(2)
  pool.remove(first)
  expect pool.count() == 1
  expect pool.add(3).number() == first.number() and pool.at(first) == 3 and pool.at(second) == 2
}
