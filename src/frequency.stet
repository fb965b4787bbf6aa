// Frequencies are whole numbers of hertz, so that every sum and comparison is exact.

const top_of_radio_spectrum = 3_000_000_000_000

// A frequency, or the distance between two.
pub type Hz = Int where 0 <= it <= top_of_radio_spectrum

// The frequencies from `low` to `high`, including both.
pub data Span { low: Int, high: Int }

pub fn Span.has(self, frequency: Int) -> Bool { @low <= frequency <= @high }

type Megahertz = Decimal(6)
type Kilohertz = Decimal(3)

// Reads an amount that has its unit, such as "25 kHz" or "0.025MHz".
pub fn read_with_unit(text: Str) -> Hz? {
  lower = text.trim().lower_ascii()
  if lower.strip_suffix("khz") is some(number) {
    return Hz.of((try Kilohertz.read(number.trim())).units)
  }

  number = try lower.strip_suffix("mhz")
  Hz.of((try Megahertz.read(number.trim())).units)
}

// Reads a frequency, which is in MHz unless it says otherwise.
pub fn read(text: Str) -> Hz? { read_with_unit(text) else read_with_unit("{text} MHz") }

// Writes MHz with three decimals, as a receiver shows it, or with more if they're needed.
pub fn in_mhz(hertz: Int) -> Text {
  exact = Megahertz.units(hertz).text()
  if hertz % 1000 == 0 { exact[..exact.size - 3] } else { exact.without_trailing_zeros() }
}

pub fn in_khz(hertz: Int) -> Text { Kilohertz.units(hertz).text().without_trailing_zeros() }
