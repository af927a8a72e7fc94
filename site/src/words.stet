// The figures and phrases that more than one part of the page shows.
import ./rules/hump { Hump }

pub fn seconds(milliseconds: Int) -> Text { "{(F64(milliseconds) / 1000.0).to_fixed(2)} s" }

pub fn timing(hump: Hump) -> Text {
  if hump.error() == 0 { return "to the millisecond" }
  "{hump.error_size()} ms {if hump.error() < 0 { "early" } else { "late" }}"
}
