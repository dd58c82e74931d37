// Numbers and their units. All of it is integer arithmetic, so a conversion never rounds.
part proofs/units

// What a unit measures. Only quantities of one kind can be equal.
pub table Kind | title: Str {
  duration     | "duration"
  distance     | "distance"
  speed        | "speed"
  angle        | "angle"
  turn_rate    | "turn rate"
  frequency    | "frequency"
  power        | "power"
  data_size    | "data size"
  data_rate    | "data rate"
  mass         | "mass"
  temperature  | "temperature"
  percentage   | "percentage"
}

// Each kind is counted in a tick that divides all of its units, and `ticks` is a unit's size in
// those. A symbol has to be typed in its own case, since mW isn't MW. A name may be in any case.
// Saved clauses hold their values in ticks, so changing a tick takes a migration.
// Radians are left out, because no decimal number of them is exactly a number of degrees.
pub table Unit          | kind: Kind   | ticks: Int     | symbols: Str     | names: Str {
  // The tick is a millisecond.
  millisecond           | :duration    | 1              | "ms"             | "millisecond, milliseconds"
  second                | :duration    | 1_000          | "s"              | "sec, secs, second, seconds"
  minute                | :duration    | 60_000         | "min"            | "mins, minute, minutes"
  hour                  | :duration    | 3_600_000      | "h"              | "hr, hrs, hour, hours"
  day                   | :duration    | 86_400_000     | "d"              | "day, days"
  // The tick is 0.1 mm.
  meter                 | :distance    | 10_000         | "m"              | "meter, meters, metre, metres"
  kilometer             | :distance    | 10_000_000     | "km"             | "kilometer, kilometers, kilometre, kilometres"
  foot                  | :distance    | 3_048          | "ft"             | "foot, feet"
  nautical_mile         | :distance    | 18_520_000     | "nmi"            | "nautical mile, nautical miles"
  // The tick is 0.1 mm an hour.
  millimeter_per_second | :speed       | 36_000         | "mm/s"           | "millimeters per second, millimetres per second"
  centimeter_per_second | :speed       | 360_000        | "cm/s"           | "centimeters per second, centimetres per second"
  meter_per_second      | :speed       | 36_000_000     | "m/s"            | "meters per second, metres per second"
  kilometer_per_second  | :speed       | 36_000_000_000 | "km/s"           | "kilometers per second, kilometres per second"
  kilometer_per_hour    | :speed       | 10_000_000     | "km/h"           | "kilometers per hour, kilometres per hour"
  foot_per_second       | :speed       | 10_972_800     | "ft/s"           | "feet per second"
  // The tick is an arcsecond.
  arcsecond             | :angle       | 1              | "arcsec"         | "arcsecond, arcseconds"
  arcminute             | :angle       | 60             | "arcmin"         | "arcminute, arcminutes"
  degree                | :angle       | 3_600          | "deg, °"         | "degree, degrees"
  // The tick is a degree a minute.
  degree_per_minute     | :turn_rate   | 1              | "deg/min, °/min" | "degrees per minute"
  degree_per_second     | :turn_rate   | 60             | "deg/s, °/s"     | "degrees per second"
  revolution_per_minute | :turn_rate   | 360            | "rpm"            | "revolutions per minute"
  // The tick is a hertz.
  hertz                 | :frequency   | 1              | "Hz"             | "hertz"
  kilohertz             | :frequency   | 1_000          | "kHz"            | "kilohertz"
  megahertz             | :frequency   | 1_000_000      | "MHz"            | "megahertz"
  gigahertz             | :frequency   | 1_000_000_000  | "GHz"            | "gigahertz"
  // The tick is a milliwatt.
  milliwatt             | :power       | 1              | "mW"             | "milliwatt, milliwatts"
  watt                  | :power       | 1_000          | "W"              | "watt, watts"
  kilowatt              | :power       | 1_000_000      | "kW"             | "kilowatt, kilowatts"
  // The tick is a bit.
  kilobyte              | :data_size   | 8_000          | "kB"             | "kilobyte, kilobytes"
  megabyte              | :data_size   | 8_000_000      | "MB"             | "megabyte, megabytes"
  gigabyte              | :data_size   | 8_000_000_000  | "GB"             | "gigabyte, gigabytes"
  mebibyte              | :data_size   | 8_388_608      | "MiB"            | "mebibyte, mebibytes"
  gibibyte              | :data_size   | 8_589_934_592  | "GiB"            | "gibibyte, gibibytes"
  megabit               | :data_size   | 1_000_000      | "Mbit, Mb"       | "megabit, megabits"
  gigabit               | :data_size   | 1_000_000_000  | "Gbit, Gb"       | "gigabit, gigabits"
  // The tick is a bit a second.
  bit_per_second        | :data_rate   | 1              | "bit/s, bps"     | "bits per second"
  kilobit_per_second    | :data_rate   | 1_000          | "kbit/s, kbps"   | "kilobits per second"
  megabit_per_second    | :data_rate   | 1_000_000      | "Mbit/s, Mbps"   | "megabits per second"
  // The tick is 0.01 mg.
  gram                  | :mass        | 100_000        | "g"              | "gram, grams"
  kilogram              | :mass        | 100_000_000    | "kg"             | "kilogram, kilograms"
  pound                 | :mass        | 45_359_237     | "lb"             | "pound, pounds"
  // The tick is 1/900 of a kelvin.
  kelvin                | :temperature | 900            | "K"              | "kelvin, kelvins"
  celsius               | :temperature | 900            | "°C, C, degC"    | "celsius, degrees celsius"
  fahrenheit            | :temperature | 500            | "°F, F, degF"    | "fahrenheit, degrees fahrenheit"
  percent               | :percentage  | 1              | "%"              | "percent"
}

// How many ticks a scale's zero is above the true zero.
table zero_of(unit: Unit) -> Int {
  :celsius    => 245_835  // 273.15 K
  :fahrenheit => 229_835  // 459.67 °F
  else        => 0
}

pub fn Unit.symbol(self) -> Str { @symbols.cut(',').0 }

pub const billion = 1_000_000_000

// A number as it was written, in billionths. It has up to 15 digits before its point and 9 after.
pub type Number = i128
  where -1_000_000_000_000_000_000_000_000 < it < 1_000_000_000_000_000_000_000_000

// A decimal stands for its signed digits, without the point, divided by 10 for each place.
spec data WrittenDecimal { digits: Int, places: Int }

spec fn written_decimal(text: [u8]) -> WrittenDecimal? {
  unsigned = if text.size > 0 and text[0] is '+' | '-' { text[1..] } else { text }
  (whole, after_point) = unsigned.cut('.')
  fraction = after_point else []
  if not is_digits(whole, 15) or (after_point is not none and not is_digits(fraction, 9)) {
    return none
  }

  size = value_of_digits(whole, 10) * 10.power(fraction.size) + value_of_digits(fraction, 10)
  WrittenDecimal { digits: if text[0] == '-' { -size } else { size }, places: fraction.size }
}

spec fn is_digits(text: [u8], max_size: Int) -> Bool {
  1 <= text.size <= max_size and every byte in text { '0' <= byte <= '9' }
}

// Reads a decimal such as 12, -0.5 or +2.50. One with too many digits is refused, and not rounded.
pub fn parse_number(text: Str) -> Number? {
  claim (result is not none) == (written_decimal(text) is not none)
  claim if result is some(number) and written_decimal(text) is some(written) {
    number * 10.power(written.places) == written.digits * billion
  }

  is_negative = text.starts_with("-")
  unsigned = if is_negative { text.trim_prefix("-") } else { text.trim_prefix("+") }
  (whole, after_point) = unsigned.cut('.')
  fraction = after_point else "0"
  if whole.size > 15 or not 1 <= fraction.size <= 9 { return none }

  proof digits_are_bounded(whole, 15)
  proof padding_scales(fraction)
  prove unsigned == if text.size > 0 and text[0] is '+' | '-' { text[1..] } else { text }
  billionths = i128(try whole.to_u64()) * billion + i128(try fraction.pad_end(9, '0').to_u64())
  Number.of(if is_negative { -billionths } else { billionths })
}

pub fn number_text(number: Number) -> Text {
  sign = if number < 0 { "-" } else { "" }
  size = max(number, -number)
  var fraction = Int(size % billion).zero_pad(9)
  while fraction.ends_with("0") { _ = fraction.pop() }
  point = if fraction.is_empty() { "" } else { "." }
  "{sign}{Int(size / billion)}{point}{fraction}"
}

// An amount, as in "by 5 °C", in billionths of a tick.
pub fn amount(number: Number, unit: Unit) -> i128 {
  claim never panics

  number * unit.ticks
}

// A point on a scale, as in "to 5 °C", in billionths of a tick.
pub fn level(number: Number, unit: Unit) -> i128 {
  claim never panics

  amount(number, unit) + zero_of(unit) * billion
}

// The claims below check the table against the units' definitions, which are written out again here
// as fractions of an everyday unit, with no ticks.
spec fn definition(unit: Unit) -> (Int, Int) {
  match unit {
    :second | :meter | :meter_per_second | :degree | :degree_per_second | :hertz | :watt => (1, 1)
    :megabyte | :bit_per_second | :kilogram | :kelvin | :celsius | :percent => (1, 1)
    :millisecond | :millimeter_per_second | :milliwatt | :kilobyte | :gram => (1, 1_000)
    :kilometer | :kilometer_per_second | :kilohertz | :kilowatt | :gigabyte => (1_000, 1)
    :kilobit_per_second => (1_000, 1)
    :megahertz | :megabit_per_second => (1_000_000, 1)
    :gigahertz => (1_000_000_000, 1)
    :centimeter_per_second => (1, 100)
    :minute => (60, 1)
    :hour => (60 * 60, 1)
    :day => (24 * 60 * 60, 1)
    :foot | :foot_per_second => (12 * 254, 10_000)
    :nautical_mile => (1_852, 1)
    :kilometer_per_hour => (1_000, 60 * 60)
    :arcminute | :degree_per_minute => (1, 60)
    :arcsecond => (1, 60 * 60)
    :revolution_per_minute => (360, 60)
    :mebibyte => (1_024 * 1_024, 1_000_000)
    :gibibyte => (1_024 * 1_024 * 1_024, 1_000_000)
    :megabit => (1, 8)
    :gigabit => (1_000, 8)
    :pound => (45_359_237, 100_000_000)
    :fahrenheit => (5, 9)
  }
}

pub proof fn conversions_are_exact(a: Number, a_unit: Unit, b: Number, b_unit: Unit) {
  require a_unit.kind == b_unit.kind

  claim (amount(a, a_unit) == amount(b, b_unit))
    == (a * definition(a_unit).0 * definition(b_unit).1
      == b * definition(b_unit).0 * definition(a_unit).1)
  claim if a_unit.kind is not :temperature { level(a, a_unit) == amount(a, a_unit) }
}

pub proof fn temperature_scales_are_exact(a: Number, b: Number) {
  claim (level(a, :celsius) == level(b, :kelvin)) == (100 * b == 100 * a + 27_315 * billion)
  claim (level(a, :celsius) == level(b, :fahrenheit)) == (5 * b == 9 * a + 5 * 32 * billion)
  claim (level(a, :kelvin) == level(b, :fahrenheit)) == (100 * b == 180 * a - 45_967 * billion)
}

pub proof fn no_digit_is_lost(a: Number, b: Number, unit: Unit) {
  claim if a != b {
    amount(a, unit) != amount(b, unit) and level(a, unit) != level(b, unit)
  }
}
