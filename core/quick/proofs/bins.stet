// Why the counting sort puts each point among the slots of its own bin.

part of bins

pub spec fn rapidity_at(rows: [Points], slot: Int) -> Int {
  if 0 <= slot < rows.size * lanes { rows[slot / lanes].rapidities[slot % lanes] } else { 0 }
}

pub spec fn Bins.are_rising(self) -> Bool {
  @starts.size >= 2 and every bin, start in @starts {
    every earlier in 0..bin { @starts[earlier] <= start }
  }
}

// The first slot of the bin that's `ahead` of this rapidity's.
pub spec fn Bins.start_of(self, rapidity: Int, ahead: Int) -> Int {
  @starts.get(min(max(rapidity - @lowest, 0) >> @shift, @starts.size - 2) + ahead) else 0
}

pub spec fn Bins.has(self, slot: Int, rapidity: Int) -> Bool {
  @start_of(rapidity, 0) <= slot < @start_of(rapidity, 1)
}

spec fn below(keys: [Int], bin: Int) -> Int { keys.count(key => key < bin) }

spec fn is_sorted_at(
  keys: [Int],
  slot: Int,
  rapidity: Int,
  low: Int,
  high: Int,
  shift: Shift,
) -> Bool {
  bin = (rapidity - low) >> shift
  low <= rapidity <= high and below(keys, bin) <= slot < below(keys, bin + 1)
}

proof fn each_bin_adds_its_own(keys: [Int], bin: Int) {
  claim below(keys, bin + 1) == below(keys, bin) + keys.count(key => key == bin)
}

proof fn some_bin_has(keys: [Int], slot: Int, bins: Int) {
  require bins >= 0, below(keys, 0) <= slot < below(keys, bins)
  claim any bin in 0..bins { below(keys, bin) <= slot < below(keys, bin + 1) }

  if bins > 0 and slot < below(keys, bins - 1) { some_bin_has(keys, slot, bins - 1) }
}

proof fn shifting_keeps_order(a: Int, b: Int, shift: Shift) {
  require 0 <= a <= b
  claim 0 <= a >> shift <= b >> shift
}

pub proof fn starts_rise(bins: Bins, low: Int, high: Int) {
  require bins.are_rising(), low <= high
  claim bins.start_of(low, 0) <= bins.start_of(high, 0)
  claim bins.start_of(low, 1) <= bins.start_of(high, 1)
}
