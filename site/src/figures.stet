// How each kind of figure is typed and shown. A field that's tied straight to a number would show
// every decimal, and would refuse a figure with only "This isn't valid".
import unicode
import ./report/wording
import ./rules/code { Allowance, Density, Distance, DoorWidth, Hundredths, Tenths, WidthEach }
import ./rules/floor { Side }
import ./rules/spots { Along }

// `parse` is given ASCII digits. `allowed` is what to say if it returns none.
pub data Kind<T> {
  parse: fn(Str) -> T?,
  text: fn(T) -> Text,
  unit: Text,
  has_decimals: Bool = true,
  allowed: Text,
}

pub const side = Kind<Side> {
  parse: parse_side,
  text: wording.decimals,
  unit: "m",
  allowed: "Give a length from 0.5 to 200 m, with two decimals at most.",
}

pub const width_each = Kind<WidthEach> {
  parse: parse_width_each,
  text: wording.decimals,
  unit: "mm",
  allowed: "Give a width from 1 to 50 mm, with two decimals at most.",
}

pub const density = Kind<Density> {
  parse: parse_density,
  text: plainly,
  unit: "m²",
  allowed: "Give an area from 0.2 to 100 m², with two decimals at most.",
}

pub const distance = Kind<Distance> {
  parse: parse_distance,
  text: plainly,
  unit: "m",
  allowed: "Give a distance from 1 to 500 m, with one decimal at most.",
}

pub const door_width = Kind<DoorWidth> {
  parse: parse_door_width,
  text: plainly,
  unit: "mm",
  has_decimals: false,
  allowed: "Give a width from 300 to 6000 mm, in whole millimeters.",
}

pub const allowance = Kind<Allowance> {
  parse: parse_allowance,
  text: plainly,
  unit: "people",
  has_decimals: false,
  allowed: "Give a whole number from 0 to 1000.",
}

// It reads any distance that a wall could have, since another wall may be picked afterward.
pub fn along(wall_length: Side) -> Kind<Along> {
  Kind<Along> {
    parse: parse_along,
    text: wording.decimals,
    unit: "m",
    allowed: "Give a distance from 0 to {wording.decimals(wall_length)} m, with two decimals at most.",
  }
}

// The inspector may use the digits of their own language.
pub fn Kind.read<T: Owned>(self, typed: Str) -> T? {
  var plain = ""
  for char in unicode.trim(typed).chars {
    plain.add(if unicode.digit_value(char) is some(digit) { "{digit}" } else { "{char}" })
  }

  @parse(plain)
}

fn parse_side(text: Str) -> Side? { Side.of(try parse_decimal<Hundredths>(text)) }
fn parse_along(text: Str) -> Along? { Along.of(try parse_decimal<Hundredths>(text)) }
fn parse_width_each(text: Str) -> WidthEach? { WidthEach.of(try parse_decimal<Hundredths>(text)) }
fn parse_density(text: Str) -> Density? { Density.of(try parse_decimal<Hundredths>(text)) }
fn parse_distance(text: Str) -> Distance? { Distance.of(try parse_decimal<Tenths>(text)) }
fn parse_door_width(text: Str) -> DoorWidth? { DoorWidth.of(try parse_whole(text)) }
fn parse_allowance(text: Str) -> Allowance? { Allowance.of(try parse_whole(text)) }

// The decimal mark may be Arabic or a comma, but not as in "1,000", which could be two numbers.
fn parse_decimal<D: Decimal>(text: Str) -> D? {
  if text.cut(',').1?.size == 3 { return none }
  D.read(text.replace(",", ".").replace("٫", "."))
}

// It may be written as "1,500".
fn parse_whole(text: Str) -> Int? {
  number = try text.replace(",", "").to_int()
  if text.has(',') and text != number.with_commas() { none } else { number }
}

fn plainly<T: Shown>(figure: T) -> Text { "{figure}" }

expect [" 1.05 ", "1,05", "١٫٠٥"].all(typed => side.read(typed) == 1.05)
expect density.read("1,000") is none and allowance.read("1,000") == 1000
expect allowance.read("6,5") is none
