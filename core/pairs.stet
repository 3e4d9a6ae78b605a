// Rows of monitors for pairs of objects. Each pair is on two circular lists, one for each of its
// objects, which start in those objects' rows. Each rule has its own pairs, since an event goes
// through a whole list, and mustn't take longer for what other rules keep.
//
// A pair that's alone on one of its lists is found from there, as a winch's one owner is. Only the
// others are in a hash table.
//
// A marker is a pair that no event about one object concerns, such as one that's only kept to say
// that a monitor was dropped. Markers are at the back of their lists, so an event can stop there.
//
// The lists' links aren't proved, so `next` checks on every call that a pair has the list's object.
// Nor is it proved that a monitor has a row to itself.

import ./index { Index }
import ./layout { Layout, RuleField }
import ./machine { Living }
import ./memory { Draft, Memory }
import ./monitors { Monitor, fresh }
import ./objects { Label, Objects }
import ./rows { Field, Id, Rows, no_row }
import ./rules { Side }

// A row has these three for each side, and then its monitor.
const member_field: Field = 0
const next_field: Field = 4
const previous_field: Field = 8
const side_width: Field = 12
const monitor_field: Field = 2 * side_width
const pair_width: Field = monitor_field + 8

type SideField = Field where it <= side_width - 4

pub type Pairs<M: Memory> { rows: Rows<M>, by_members: Index<M>, head_fields: [RuleField; 2] }
  claim @rows.width == pair_width

pub spec fn Pairs.monitor_of(self, pair: Id) -> Monitor {
  opaque
  @rows.long_word(pair, monitor_field)
}

pub spec fn Pairs.extent(self) -> Int { @rows.extent() }

pub spec fn Pairs.member(self, pair: Id, side: Side) -> Id {
  opaque
  @rows.word(pair, side * side_width + member_field)
}

pub spec fn Pairs.members_of(self, pair: Id) -> [Id; 2] { [@member(pair, 0), @member(pair, 1)] }

// Whether a pair has each object that an event names. `other` is `no_row` if it names one.
pub spec fn Pairs.concerns(self, pair: Id, one: Id, other: Id) -> Bool {
  [first, second] = @members_of(pair)
  (first == one or second == one) and (other == no_row or first == other or second == other)
}

pub spec fn Pairs.has_same_members(self, other: Pairs<M>) -> Bool {
  every pair: Id {
    every side: Side { @member(pair, side) == other.member(pair, side) }
  }
}

pub spec fn Pairs.has_same_monitors(self, other: Pairs<M>) -> Bool {
  every pair: Id { @monitor_of(pair) == other.monitor_of(pair) }
}

pub fn Pairs.new(edit layout: Layout) -> Pairs<M> {
  head_fields = [layout.field(4), layout.field(4)]
  Pairs { rows: Rows(pair_width), by_members: Index(), head_fields }
}

pub fn Pairs.draft(self) -> Pairs<Draft> {
  Pairs { rows: @rows.draft(), by_members: @by_members.draft(), head_fields: @head_fields }
}

// Forgets every pair. The objects have to be forgotten too, since their rows lead to the pairs.
pub fn Pairs.restart(edit self) {
  claim @count() == 0

  @rows = Rows(@rows.width)
  @by_members = Index()
}

pub fn Pairs.count(self) -> u32 { @rows.count }

// Some ids up to this one may be those of removed pairs, whose monitors are all fresh.
pub fn Pairs.last_id(self) -> Id { @rows.last_id() }

pub inline fn Pairs.monitor(self, pair: Id) -> Monitor {
  claim result == @monitor_of(pair)

  @rows.get64(pair, monitor_field)
}

pub inline fn Pairs.set_monitor(edit self, pair: Id, monitor: Monitor) {
  claim @has_same_members(old self)
  claim every row: Id {
    @monitor_of(row) == if row == pair { monitor } else { (old self).monitor_of(row) }
  }

  @rows.set64(pair, monitor_field, monitor)
}

pub inline fn Pairs.members(self, pair: Id) -> [Id; 2] {
  claim result == @members_of(pair)

  members_in(@rows, pair)
}

// Returns `no_row` if the pair isn't stored.
pub inline fn Pairs.find(self, objects: Objects<M>, members: [Id; 2]) -> Id {
  claim result == no_row or @members_of(result) == members

  @find_from(objects, 1, members) else @find_from(objects, 0, members) else @look_up(members)
}

// Puts a pair at the front of its lists. Its monitor is fresh.
pub inline fn Pairs.add(edit self, edit objects: Objects<M>, members: [Id; 2]) -> Id {
  claim @members_of(result) == members
  claim @has_same_monitors(old self) and objects.has_same_flags(old objects)

  pair = @rows.add()
  for side in 0..2 {
    @set(pair, side, member_field, members[side])
    objects.hold(members[side])
  }

  @link(edit objects, pair, members, is_first: true)
  pair
}

pub inline fn Pairs.remove(edit self, edit objects: Objects<M>, pair: Id) {
  // No monitor is lost with its pair.
  proved require @monitor_of(pair) == fresh
  claim @has_same_monitors(old self) and objects.has_same_flags(old objects)

  members = @members(pair)
  @unlink(edit objects, pair, members)
  @rows.remove(pair)
  for id in members { objects.release(id) }
}

// Moves a pair to the front or the back of its lists.
pub fn Pairs.move(edit self, edit objects: Objects<M>, pair: Id, is_first: Bool) {
  claim @has_same_members(old self)
  claim @has_same_monitors(old self) and objects.has_same_flags(old objects)

  members = @members(pair)
  @unlink(edit objects, pair, members)
  @link(edit objects, pair, members, is_first)
}

// Goes through one list. The pair that it returned last may be removed, or moved to the back.
pub type Walk {
  pub readonly side: Side,
  pub readonly id: Id,
  next: Id,
  last: Id,
  pub readonly steps_left: u32,
}

pub inline fn Pairs.walk(self, objects: Objects<M>, side: Side, id: Id) -> Walk {
  head = @head(objects, side, id)
  Walk { side, id, next: head, last: @get(head, side, previous_field), steps_left: @rows.count }
}

pub inline fn Pairs.next(self, edit walk: Walk) -> Id? {
  claim walk.side == old walk.side and walk.id == old walk.id
  claim if result is some(pair) { @member(pair, walk.side) == walk.id }

  pair = walk.next
  if pair == no_row { return none }

  // The lists aren't proved to be well linked, so this stops a bad link from leading to another
  // object's pair, or round and round.
  if walk.steps_left == 0 or @get(pair, walk.side, member_field) != walk.id {
    panic("a list has only its object's pairs, once each")
  }

  walk.steps_left -= 1
  walk.next = if pair == walk.last { no_row } else { @get(pair, walk.side, next_field) }
  pair
}

// Asks for the rows that `find` reads first.
pub inline fn Pairs.prefetch(self, objects: Objects<M>, members: [Id; 2]) {
  for side in 0..2 { @rows.prefetch(@head(objects, side, members[side])) }
}

pub inline fn Pairs.prefetch_heads(self, objects: Objects<M>, id: Id) {
  for side in 0..2 { @rows.prefetch(@head(objects, side, id)) }
}

inline fn Pairs.head(self, objects: Objects<M>, side: Side, id: Id) -> Id {
  objects.rows.get32(id, @head_fields[side])
}

pub spec fn living_in<M: Memory>(objects: Objects<M>, members: [Id; 2]) -> Living {
  Living { first: objects.lives(members[0]), second: objects.lives(members[1]) }
}

pub inline fn living_among<M: Memory>(objects: Objects<M>, members: [Id; 2]) -> Living {
  claim result == living_in(objects, members)

  Living { first: objects.is_living(members[0]), second: objects.is_living(members[1]) }
}

pub fn names_of<M: Memory>(objects: Objects<M>, members: [Id; 2]) -> [Label?; 2] {
  [objects.get(members[0]), objects.get(members[1])]
}

// Returns none if the start of this side's list doesn't settle the question.
inline fn Pairs.find_from(self, objects: Objects<M>, side: Side, members: [Id; 2]) -> Id? {
  head = @head(objects, side, members[side])
  if head == no_row or @members(head) == members { return head }
  if @is_alone(head, side) { no_row } else { none }
}

inline fn Pairs.link(
  edit self,
  edit objects: Objects<M>,
  pair: Id,
  members: [Id; 2],
  is_first: Bool,
) {
  joined_first = @link_side(edit objects, pair, 0, members[0], is_first)
  joined_second = @link_side(edit objects, pair, 1, members[1], is_first)
  if joined_first and joined_second { @index(pair) }
}

inline fn Pairs.unlink(edit self, edit objects: Objects<M>, pair: Id, members: [Id; 2]) {
  left_first = @unlink_side(edit objects, pair, 0, members[0])
  left_second = @unlink_side(edit objects, pair, 1, members[1])
  if left_first and left_second { @unindex(pair) }
}

// Returns whether the list has other pairs.
inline fn Pairs.link_side(
  edit self,
  edit objects: Objects<M>,
  pair: Id,
  side: Side,
  id: Id,
  is_first: Bool,
) -> Bool {
  claim @has_same_members(old self)
  claim @has_same_monitors(old self) and objects.has_same_flags(old objects)

  head = @head(objects, side, id)
  if is_first or head == no_row { objects.set32(id, @head_fields[side], pair) }
  if head == no_row {
    @join(side, pair, pair)
    return false
  }

  last = @get(head, side, previous_field)
  @join(side, last, pair)
  @join(side, pair, head)
  if last == head and not @is_alone(head, 1 - side) { @index(head) }
  true
}

// Returns whether the list has other pairs.
inline fn Pairs.unlink_side(
  edit self,
  edit objects: Objects<M>,
  pair: Id,
  side: Side,
  id: Id,
) -> Bool {
  claim @has_same_members(old self)
  claim @has_same_monitors(old self) and objects.has_same_flags(old objects)

  next = @get(pair, side, next_field)
  if next == pair {
    objects.set32(id, @head_fields[side], no_row)
    return false
  }

  previous = @get(pair, side, previous_field)
  @join(side, previous, next)
  head = @head(objects, side, id)
  objects.set32(id, @head_fields[side], if head == pair { next } else { head })
  if previous == next and not @is_alone(next, 1 - side) { @unindex(next) }
  true
}

inline fn Pairs.join(edit self, side: Side, before: Id, after: Id) {
  @set(before, side, next_field, after)
  @set(after, side, previous_field, before)
}

inline fn Pairs.is_alone(self, pair: Id, side: Side) -> Bool {
  @get(pair, side, next_field) == pair
}

fn Pairs.look_up(self, members: [Id; 2]) -> Id {
  claim result == no_row or @members_of(result) == members

  found = @by_members.find(key(members), pair => key(@members(pair)))

  // The search has just read these. Reading them here tells the proof that the row exists.
  _ = @members(found)
  found
}

fn Pairs.index(edit self, pair: Id) {
  @by_members.add(key(members_in(@rows, pair)), pair, other => key(members_in(@rows, other)))
}

fn Pairs.unindex(edit self, pair: Id) { @by_members.remove(key(members_in(@rows, pair)), pair) }

inline fn Pairs.get(self, pair: Id, side: Side, field: SideField) -> Id {
  @rows.get32(pair, side * side_width + field)
}

inline fn Pairs.set(edit self, pair: Id, side: Side, field: SideField, id: Id) {
  claim field < next_field or @has_same_members(old self)
  claim field != member_field
    or @member(pair, side) == id and @member(pair, 1 - side) == (old self).member(pair, 1 - side)
  claim @has_same_monitors(old self)

  @rows.set32(pair, side * side_width + field, id)
}

inline fn members_in<M: Memory>(rows: Rows<M>, pair: Id) -> [Id; 2] {
  [rows.get32(pair, member_field), rows.get32(pair, side_width + member_field)]
}

inline fn key(members: [Id; 2]) -> u64 { (u64(members[0]) << 32) | u64(members[1]) }
