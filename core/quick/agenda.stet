// A priority queue of slots, made for removing many that never reach the front.

import ./rows { Key, Slot, lanes, least_of, no_key }

// The keys are in rows, and a tournament is played among the rows' least keys. The second half of
// `winners` has each row's entry, and entry n of the first half has the lesser of 2n and 2n + 1.
pub type Agenda { keys: List<[Key; lanes]>, winners: List<Int> }

inline fn entry_for(key: Key, row: Int) -> Int { (Int(key) << 32) | row }

// Each key must already be marked with its lane.
pub simd fn Agenda.new(take keys: List<[Key; lanes]>) -> Agenda {
  // With every row at the same depth, the loops over the rounds are predictable.
  leaves = 1 << (keys.size - 1).bit_width()
  var winners = List.filled(2 * leaves, entry_for(no_key, 0))
  for at, row in keys { winners[leaves + at] = entry_for(least_of(row), at) }
  for at in reverse 1..leaves { winners[at] = min(winners[2 * at], winners[2 * at + 1]) }
  Agenda { keys, winners }
}

// This is `no_key` if the agenda is empty.
pub inline fn Agenda.least(self) -> Key { i32(@winners[1] >> 32) }

// A slot that has the least key.
pub inline fn Agenda.first(self) -> Slot { rows.slot_at(u32.wrap(@winners[1]), @least()) }

pub inline fn Agenda.key_of(self, slot: Slot) -> Key { @keys[slot / lanes][slot % lanes] }

// The slot must not be on the agenda.
pub inline fn Agenda.insert(edit self, slot: Slot, key: Key) {
  marked = rows.marked(key, slot % lanes)
  @keys[slot / lanes][slot % lanes] = marked
  entry = entry_for(marked, slot / lanes)
  var at = (@winners.size >> 1) + slot / lanes
  while at > 0 {
    @winners[at] = min(@winners[at], entry)
    at >>= 1
  }
}

// This does nothing if the slot isn't on the agenda.
pub inline fn Agenda.remove(edit self, slot: Slot) {
  row = slot / lanes
  key = @key_of(slot)
  var at = (@winners.size >> 1) + row
  if @winners[at] >> 32 == key {
    // The row is read before it's written, since a vector load waits for a narrower store.
    var others = copy @keys[row]
    for k in 0..lanes {
      others[k] = if others[k] == key { no_key } else { others[k] }
    }

    var least = entry_for(least_of(others), row)
    while at > 1 {
      @winners[at] = least
      least = min(least, @winners[at ^ 1])
      at >>= 1
    }

    @winners[1] = least
  }

  @keys[row][slot % lanes] = no_key
}
