// A position as a diver gives it, which may be finer than the chart's tenths of a foot. It's the
// only measurement that's rounded as it's read.
import decimal
import json { Json }
import ./feet { Coordinate, Feet, Position }

pub type MeasuredPosition { east: MeasuredCoordinate, north: MeasuredCoordinate }
pub MeasuredPosition is Json

pub fn MeasuredPosition.rounded(self) -> Position {
  Position { east: @east.rounded, north: @north.rounded }
}

type MeasuredCoordinate { rounded: Coordinate }

pub MeasuredCoordinate is StandIn {
  rejection = "must be a number from -100000 to 100000"

  fn stand_in(self) -> json.RawJson { json.encode_raw(@rounded) }

  // Like any other measurement, it may be in quotes.
  fn from_stand_in(take sent: json.RawJson) -> MeasuredCoordinate? {
    number = json.unquote(sent.text()) else sent.json()
    MeasuredCoordinate { rounded: try Coordinate.of(try nearest_tenth(number)) }
  }
}

type Hundredths = Decimal(2)

// A half goes away from zero, so no digit after the hundredths can matter. This works on the digits
// as they're written, since a float would take 162.34999999999999 for 162.35, and round it up.
// Returns none if it isn't a number, or is too large for a Decimal.
fn nearest_tenth(number: Str) -> Feet? {
  written = try decimal.split(number)
  (digits, scale) = written.significant()
  kept_scale = max(scale, -Hundredths.places)
  kept = digits.first_bytes(digits.size - (kept_scale - scale))
  if kept.is_empty() { return 0 }

  units = try decimal.from_digits(try kept.to_int(), kept_scale, Hundredths.places)
  Feet.from_decimal(Hundredths.units(if written.is_negative { -units } else { units }), :half_up)
}
