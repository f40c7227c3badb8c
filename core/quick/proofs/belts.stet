// Why the belts around a rapidity hold every cluster that's within reach of it.

part of belts

// Integer momenta keep a rapidity within this, so that no difference of two overflows.
pub spec fn is_in_range(rapidity: i32) -> Bool { Int(rapidity).abs() < 1 << 30 }

// The bins lead to where each belt started, and its clusters are within its bounds and the drift.
pub spec fn Belts.is_in_order(self) -> Bool {
  @homes.size == @belts.size
    and @lowest.size == @belts.size + lanes
    and @highest.size == @belts.size + lanes
    and @bins.are_rising()
    and every at, home in @homes {
      is_in_range(home.0)
        and is_in_range(home.1)
        and is_in_range(@lowest[at])
        and is_in_range(@highest[at])
        and @bins.reaches(at, home.0)
        and @bins.reaches(at, home.1)
        and is_between(@belts[at], home.0 - @drift, home.1 + @drift)
        and is_between(@belts[at], @lowest[at], @highest[at])
    }
}

spec fn is_between(row: Points, low: Int, high: Int) -> Bool {
  every k in 0..lanes { low <= row.rapidities[k] <= high }
}

spec fn rapidity_at(rows: [Points], slot: Int) -> Int {
  if 0 <= slot < rows.size * lanes { rows[slot / lanes].rapidities[slot % lanes] } else { 0 }
}

spec fn Bins.are_rising(self) -> Bool {
  @starts.size >= 2 and every bin, start in @starts {
    every earlier in 0..bin { @starts[earlier] <= start }
  }
}

// The first slot of the bin that's `ahead` of this rapidity's.
spec fn Bins.start_of(self, rapidity: Int, ahead: Int) -> Int {
  @starts.get(min(max(rapidity - @lowest, 0) >> @shift, @starts.size - 2) + ahead) else 0
}

spec fn Bins.has(self, slot: Int, rapidity: Int) -> Bool {
  @start_of(rapidity, 0) <= slot < @start_of(rapidity, 1)
}

// Whether this rapidity's bin starts before the belt ends, and ends after it starts.
spec fn Bins.reaches(self, belt: Int, rapidity: Int) -> Bool {
  @start_of(rapidity, 0) < (belt + 1) * lanes and belt * lanes < @start_of(rapidity, 1)
}

spec fn below(keys: [Int], bin: Int) -> Int { keys.count(key => key < bin) }

spec fn is_sorted_at(
  keys: [Int],
  slot: Int,
  rapidity: Int,
  low: Int,
  high: Int,
  shift: Shift,
) -> Bool {
  bin = (rapidity - low) >> shift
  low <= rapidity <= high and below(keys, bin) <= slot < below(keys, bin + 1)
}

proof fn each_bin_adds_its_own(keys: [Int], bin: Int) {
  claim below(keys, bin + 1) == below(keys, bin) + keys.count(key => key == bin)
}

proof fn some_bin_has(keys: [Int], slot: Int, bins: Int) {
  require bins >= 0, below(keys, 0) <= slot < below(keys, bins)
  claim any bin in 0..bins { below(keys, bin) <= slot < below(keys, bin + 1) }

  if bins > 0 and slot < below(keys, bins - 1) { some_bin_has(keys, slot, bins - 1) }
}

proof fn shifting_keeps_order(a: Int, b: Int, shift: Shift) {
  require 0 <= a <= b
  claim 0 <= a >> shift <= b >> shift
}

proof fn starts_rise(bins: Bins, low: Int, high: Int) {
  require bins.are_rising(), low <= high
  claim bins.start_of(low, 0) <= bins.start_of(high, 0)
  claim bins.start_of(low, 1) <= bins.start_of(high, 1)
}

spec fn apart(a: i32, b: i32) -> i32 { max(a -% b, b -% a) }

proof fn gap_is_a_bound(low: i32, high: i32, inside: i32, rapidity: i32) {
  require is_in_range(low), is_in_range(high), is_in_range(rapidity), low <= inside <= high
  claim squared(F32(gap_to(low, high, rapidity))) <= squared(F32(apart(inside, rapidity)))
}
