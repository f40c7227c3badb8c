// Why the belts around a rapidity hold every cluster that's within reach of it.

part of belts

// Integer momenta keep a rapidity within this, so that no difference of two overflows.
pub spec fn is_in_range(rapidity: i32) -> Bool { Int(rapidity).abs() < 1 << 30 }

// The bins lead to where each belt started, and its clusters are within its bounds and the drift.
pub spec fn Belts.is_in_order(self) -> Bool {
  @homes.size == @belts.size
    and @lowest.size == @belts.size + lanes
    and @highest.size == @belts.size + lanes
    and @bins.are_rising()
    and every at, home in @homes {
      is_in_range(home.0)
        and is_in_range(home.1)
        and is_in_range(@lowest[at])
        and is_in_range(@highest[at])
        and reaches(@bins, at, home.0)
        and reaches(@bins, at, home.1)
        and is_between(@belts[at], home.0 - @drift, home.1 + @drift)
        and is_between(@belts[at], @lowest[at], @highest[at])
    }
}

spec fn is_between(row: Points, low: Int, high: Int) -> Bool {
  every k in 0..lanes { low <= row.rapidities[k] <= high }
}

// Whether this rapidity's bin starts before the belt ends, and ends after it starts.
spec fn reaches(bins: Bins, belt: Int, rapidity: Int) -> Bool {
  bins.start_of(rapidity, 0) < (belt + 1) * lanes and belt * lanes < bins.start_of(rapidity, 1)
}

spec fn apart(a: i32, b: i32) -> i32 { max(a -% b, b -% a) }

proof fn gap_is_a_bound(low: i32, high: i32, inside: i32, rapidity: i32) {
  require is_in_range(low), is_in_range(high), is_in_range(rapidity), low <= inside <= high
  claim squared(F32(gap_to(low, high, rapidity))) <= squared(F32(apart(inside, rapidity)))
}
