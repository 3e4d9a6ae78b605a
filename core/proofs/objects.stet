// How the rows, the hash table and the list of spare rows agree on what's living where.

part of objects

spec fn address_in<M: Memory>(rows: Rows<M>, id: Id) -> u64 { rows.long_word(id, address_field) }

spec fn first_event_in<M: Memory>(rows: Rows<M>, id: Id) -> u64 {
  rows.long_word(id, first_event_field)
}

spec fn holds_in<M: Memory>(rows: Rows<M>, id: Id) -> u32 { rows.word(id, holds_field) }

spec fn lives_in<M: Memory>(rows: Rows<M>, id: Id) -> Bool {
  rows.word(id, flags_field) & living != 0
}

spec fn has_same_object<M: Memory, N: Memory>(rows: Rows<M>, other: Rows<N>, id: Id) -> Bool {
  lives_in(rows, id) == lives_in(other, id)
    and address_in(rows, id) == address_in(other, id)
    and first_event_in(rows, id) == first_event_in(other, id)
}

// The rows that are marked as living are the residents', and no others.
spec fn houses<M: Memory>(rows: Rows<M>, residents: SpecMap<u64, Resident>) -> Bool {
  opaque
  has_all = every address, resident in residents {
    resident.row != no_row
      and lives_in(rows, resident.row)
      and address_in(rows, resident.row) == address
      and resident.object.address == address
      and resident.object.first_event == first_event_in(rows, resident.row)
  }

  has_all and every id: Id {
    not lives_in(rows, id) or residents.get(address_in(rows, id))?.row == id
  }
}

spec fn indexes<M: Memory>(table: Index<M>, rows: Rows<M>) -> Bool {
  opaque
  table.is_sound() and every id: Id {
    table.key(id) == if lives_in(rows, id) { address_in(rows, id) } else { none }
  }
}

// The row that `Rows.add` returns next isn't in use, and nor are the ones after that.
spec fn has_spares<M: Memory>(rows: Rows<M>, spares: [Id]) -> Bool {
  opaque
  are_linked = every at, id in spares {
    no_row < id < rows.extent()
      and holds_in(rows, id) == 0
      and rows.word(id, next_spare) == (spares.get(at + 1) else no_row)
  }

  are_linked
    and are_distinct(spares)
    and rows.first_spare == (spares.first() else no_row)
    and rows.count + spares.size + 1 == rows.extent()
    and holds_in(rows, no_row) == 0
    and every id: Id { not lives_in(rows, id) or holds_in(rows, id) > 0 }
}

spec fn agree<M: Memory>(
  rows: Rows<M>,
  table: Index<M>,
  residents: SpecMap<u64, Resident>,
  spares: [Id],
) -> Bool {
  opaque
  houses(rows, residents) and indexes(table, rows) and has_spares(rows, spares)
}
