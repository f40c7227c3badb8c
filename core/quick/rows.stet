// The quick search keeps its clusters in rows of slots, and works on a whole row at a time.

import masks

pub const lanes = 16

// A row's number times `lanes`, plus a lane.
pub type Slot = u32

// The bits of an F32, which sort as it does. The lowest four are given up to mark it with a lane,
// so that finding a row's least key also finds its place.
pub type Key = i32

pub const no_key = i32.max_value()

pub inline fn marked(key: Key, lane: Int) -> Key {
  require 0 <= lane < lanes

  (key & -lanes) | i32(lane)
}

pub inline fn slot_at(row: u32, key: Key) -> Slot { row * lanes + u32(key & (lanes - 1)) }

pub inline fn least_of(keys: [Key; lanes]) -> Key {
  var least = no_key
  for k in 0..lanes { least = min(least, keys[k]) }
  least
}

pub inline fn each_lane(mask: u16, visit: fn(Int)) {
  var left = u64(mask)
  while left != 0 {
    visit(masks.first_set_bit(left))
    left = masks.clear_first_set_bit(left)
  }
}
