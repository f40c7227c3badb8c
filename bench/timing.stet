// How the benchmarks print a time.

// In milliseconds, padded to line up in a column.
pub fn in_ms(time: Duration, places: Size) -> Text { mean_ms(time, 1, places) }

pub fn mean_ms(total: Duration, events: Size, places: Size) -> Text {
  "{(1000.0 * total.float_seconds() / F64(events)).to_fixed(places).pad_start(places + 6)} ms"
}
