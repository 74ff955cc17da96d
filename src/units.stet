// Times are whole microseconds and powers are whole microwatts, so energy is exact in picojoules.
// The files and the report use seconds and milliwatts.
import decimal

// A clock's reading, up to 300 years either side of its zero. Unix times fit.
pub type Time = Int where -10_000_000_000_000_000 <= it <= 10_000_000_000_000_000

pub const max_power = 1_000_000_000_000  // a megawatt

// A meter's noise can take a reading below zero.
pub type Power = Int where -max_power <= it <= max_power

// What being in a state draws.
pub type Cost = Power where it >= 0

pub const second = 1_000_000

// A stretch of time that includes its start and not its end. It's empty unless start < end.
pub data Span { start: Int, end: Int }

pub fn Span.length(self) -> Int { max(@end - @start, 0) }

// What it shares with the first of these spans that it overlaps. They're in order.
pub fn Span.first_part_in(self, spans: [Span]) -> Span? {
  other = try spans.get(spans.partition_point(each => each.end <= @start))
  part = Span { start: max(@start, other.start), end: min(@end, other.end) }
  if part.length() > 0 { part } else { none }
}

// Adds a span after the others, and joins it to the last one if they touch.
pub fn append_span(edit spans: List<Span>, span: Span) {
  if edit spans.last() is some(last) and last.end == span.start {
    last.end = span.end
  } else {
    spans.push(span)
  }
}

type Seconds = Decimal(6)
type ShownSeconds = Decimal(3)
type ShownMilliwatts = Decimal(1)
type Milliwatts = Decimal(3)

// Reads a number exactly if it fits, and otherwise rounds off the extra places.
fn parse_rounded<D: Decimal>(text: Str) -> D? {
  D.read(text) else D.from_float(try text.to_float(), :half_even)
}

pub fn parse_seconds(text: Str) -> Time? { Time.of((try parse_rounded<Seconds>(text)).units) }

pub fn parse_milliwatts(text: Str) -> Power? {
  Power.of((try parse_rounded<Milliwatts>(text)).units)
}

// Rounds a time or a power that was worked out in floating point.
pub fn nearest(number: F64) -> Int {
  number.round().to_int() else panic("times and powers stay near the range of those that were read")
}

pub fn whole_microjoules(picojoules: i128) -> i128 {
  claim -500_000 <= result * 1_000_000 - picojoules <= 500_000

  picojoules.div_round(1_000_000, :half_even) else never
}

// Shows a time to the millisecond.
pub fn seconds(time: Int) -> Text {
  "{ShownSeconds.units(time.mul_div(1, 1000, :half_even) else never)}"
}

fn tenths_of_milliwatts(power: Int) -> Int { power.mul_div(1, 100, :half_even) else never }

// Shows a power to a tenth of a milliwatt.
pub fn milliwatts(power: Int) -> Text { "{ShownMilliwatts.units(tenths_of_milliwatts(power))}" }

// The power that `milliwatts` shows.
pub fn shown_power(power: Int) -> Int { 100 * tenths_of_milliwatts(power) }

// Rounds a cost to 0.1 mW, so that a fit's last digits can't tip a comparison. Unlike `shown_power`
// it takes halves up, which keeps the distance between two costs that are whole tenths apart.
// Merging the two would change which account wins at an exact half.
pub fn compared_power(power: Int) -> Int { (power + 50) / 100 * 100 }

// Shows a power to the microwatt.
pub fn exact_milliwatts(power: Int) -> Text { "{Milliwatts.units(power)}" }

// Spells a number with no exponent and no needless zeros, and keeps all of its digits.
pub fn plain_decimal(text: Str) -> Text? {
  // This covers 1e-9999999999 too, whose zeros wouldn't fit in memory.
  if (try text.to_float()) == 0.0 { return "0" }

  number = try decimal.split(text)
  (digits, exponent) = number.significant()
  sign = if number.is_negative { "-" } else { "" }
  if exponent >= 0 { return "{sign}{digits}{"0".repeat(exponent)}" }
  padded = digits.pad_start(1 - exponent, '0')
  point = padded.size + exponent
  "{sign}{padded[..point]}.{padded[point..]}"
}

test parse_seconds {
  "1.5"               => 1_500_000
  "-2e-3"             => -2000
  "0.30000000000004"  => 300_000
  "1799999999.000001" => 1_799_999_999_000_001
  "1e11"              => none
  "nan"               => none
  ""                  => none
}

test parse_milliwatts {
  "412.0626" => 412_063
  "-0.2"     => -200
  "1e10"     => none
  "5 mW"     => none
}

test seconds {
  1_234_567 => "1.235"
  -400      => "0.000"
  -20_000   => "-0.020"
}

test "a half goes to the even tenth when it's shown, and up when it's compared" {
  powers = [249, 250, 350]
  expect powers.map(power => shown_power(power)) == [200, 200, 400]
  expect powers.map(power => compared_power(power)) == [200, 300, 400]
}

test plain_decimal {
  "900.0"                   => "900"
  "+012.3450"               => "12.345"
  "1e2"                     => "100"
  "1.25E1"                  => "12.5"
  ".5"                      => "0.5"
  "4e-7"                    => "0.0000004"
  "-4e-7"                   => "-0.0000004"
  "0.123456789012345678901" => "0.123456789012345678901"
  "-0.000"                  => "0"
  "0e9999999999"            => "0"
  "1e-9999999999"           => "0"
  "5 mW"                    => none
}
