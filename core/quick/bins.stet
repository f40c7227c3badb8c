// Sorts points roughly by rapidity, and finds where those of any rapidity were put.

part proofs/bins

import ./distance { Points }
import ./rows { Slot, lanes }

// Equal ranges of rapidity, and the slot where each one's particles started.
pub type Bins { lowest: i32, shift: Shift, starts: List<Slot> }

type Shift = Int where 0 <= it < 32

inline fn Bins.bin_of(self, rapidity: Int) -> Int {
  min(max(rapidity - @lowest, 0) >> @shift, @starts.size - 2)
}

pub inline fn Bins.width(self) -> i32 { i32.wrap(1 << @shift) }

// The start and the end of the slots of all the bins from one rapidity to another.
pub inline fn Bins.slots_between(self, low: Int, high: Int) -> (Slot, Slot) {
  (@starts[@bin_of(low)], @starts[@bin_of(high) + 1])
}

// A counting sort. It returns the bins, the sorted rows and which point is in each slot.
pub inline fn sorted_into_bins(
  points: [Points],
  size: Size,
  low: i32,
  high: i32,
) -> (Bins, List<Points>, List<u32>) {
  proved require 0 < size <= points.size * lanes,
    every at in 0..size { low <= rapidity_at(points, at) <= high }
  claim result.1.size == points.size
  claim result.0.are_rising() and result.0.start_of(high, 1) == size
  claim every slot in 0..size {
    low <= rapidity_at(result.1, slot) <= high and result.0.has(slot, rapidity_at(result.1, slot))
  }

  shift: Shift = ((Int(high) - low) / (size / 2 + 1)).bit_width()
  var starts = List.filled(((Int(high) - low) >> shift) + 2, u32(0))
  spec keys = range_list(0, size).map(at => (rapidity_at(points, at) - low) >> shift)
  prove every at in 0..size { 0 <= keys[at] < starts.size - 1 } by {
    shifting_keeps_order(rapidity_at(points, at) - low, Int(high) - low, shift)
  }

  for at in 0..size {
    invariant every bin, start in starts { start == keys[..at].count(key => key == bin) }

    starts[(Int(points[at / lanes].rapidities[at % lanes]) - low) >> shift] += 1
  }

  var total = u32(0)
  for at in 0..starts.size {
    invariant total == below(keys, at)
    invariant every bin, start in starts {
      start == if bin < at { below(keys, bin + 1) } else { keys.count(key => key == bin) }
    }

    proof each_bin_adds_its_own(keys, at)
    total += starts[at]
    starts[at] = total
  }

  var sorted = List.filled(points.size, Points {}), names = List.filled(size, u32(0))
  for at in 0..size {
    invariant every bin, start in starts {
      start == below(keys, bin + 1) - keys[..at].count(key => key == bin)
    }

    invariant every bin, start in starts {
      every filled in Int(start)..below(keys, bin + 1) {
        is_sorted_at(keys, filled, rapidity_at(sorted, filled), low, high, shift)
      }
    }

    proof each_bin_adds_its_own(keys, keys[at])
    prove keys[..at].count(key => key == keys[at]) < keys.count(key => key == keys[at])
    spec before = sorted
    point = points[at / lanes].point(at % lanes)
    bin = (Int(point.position.rapidity) - low) >> shift
    slot = starts[bin] - 1
    starts[bin] = slot
    sorted[slot / lanes].store(slot % lanes, point)
    names[slot] = u32(at)
    prove is_sorted_at(keys, slot, rapidity_at(sorted, slot), low, high, shift)
    prove every other in 0..size {
      other == slot or rapidity_at(sorted, other) == rapidity_at(before, other)
    }
  }

  prove every bin, start in starts { start == below(keys, bin) } by {
    each_bin_adds_its_own(keys, bin)
  }

  prove every slot in 0..size {
    is_sorted_at(keys, slot, rapidity_at(sorted, slot), low, high, shift)
  } by {
    some_bin_has(keys, slot, starts.size - 1)
  }

  prove every slot in 0..size {
    0 <= (rapidity_at(sorted, slot) - low) >> shift <= starts.size - 2
  } by {
    shifting_keeps_order(rapidity_at(sorted, slot) - low, Int(high) - low, shift)
  }

  (Bins { lowest: low, shift, starts }, sorted, names)
}
