// Every length in the program is a whole number of tenths of a millimeter, so that sums are exact
// and two slots either match or don't. This file turns them into words, and words into them.
import json { Json }
import ./geometry { Extent }

pub const mm = 10
const inch = 254

pub table Unit | symbol: Str | label: Str {
  millimeters  | "mm"        | "Millimeters"
  inches       | "in"        | "Inches"
}

pub Unit is Json

// Three decimals tell any two lengths apart, and two are usually enough.
pub type InchDecimals = Int where 2 <= it <= 3

// A length without its unit, such as "12.5".
pub fn Unit.number(self, length: Int, inch_decimals: InchDecimals = 2) -> Text {
  match self {
    :millimeters => if length % mm == 0 {
      "{length / mm}"
    } else {
      (F64(length) / 10.0).to_fixed(1)
    }
    :inches => (F64(length) / F64(inch)).to_fixed(inch_decimals)
  }
}

// A length for a drawing, which is in millimeters whichever unit she has chosen.
pub fn in_mm(length: Int) -> Text { Unit.millimeters.number(length) }

pub fn Unit.show(self, length: Int) -> Text { "{@number(length)} {@symbol}" }

// A length that's set against another. It gets a third decimal if two would hide the difference.
pub fn Unit.show_against(self, length: Int, other: Int) -> Text {
  if self == :inches and length != other and @number(length) == @number(other) {
    "{@number(length, inch_decimals: 3)} {@symbol}"
  } else {
    @show(length)
  }
}

// A difference between lengths, which isn't shown as nothing unless it is.
pub fn Unit.show_gap(self, gap: Int) -> Text { @show_against(gap, 0) }

pub fn Unit.show_pair(self, first: Int, second: Int) -> Text {
  "{@number(first)} × {@show(second)}"
}

pub fn Unit.show_extent(self, size: Extent) -> Text { @show_pair(size.width, size.depth) }

// The ends are rounded inward, so that either can be typed just as it's shown.
pub fn Unit.show_range(self, least: Int, most: Int) -> Text {
  if self == :millimeters { return "{@number(least)} to {@show(most)}" }
  (from, to) = ((least * 100).ceil_div(inch), most * 100 / inch)
  "{(F64(from) / 100.0).to_fixed(2)} to {(F64(to) / 100.0).to_fixed(2)} in"
}

// A step is a millimeter, or a sixteenth of an inch.
pub fn Unit.stepped(self, length: Int, steps: Int) -> Int {
  if self == :inches { from_sixteenths(to_sixteenths(length) + steps) } else { length + steps * mm }
}

fn to_sixteenths(length: Int) -> Int { (length * 16 + inch / 2) / inch }
fn from_sixteenths(sixteenths: Int) -> Int { (sixteenths * inch + 8) / 16 }

// What a field shows. Someone who typed 1/8 of an inch expects to see that again, and not 0.13.
pub fn Unit.entry(self, length: Int, inch_decimals: InchDecimals = 2) -> Text {
  sixteenths = to_sixteenths(length)
  is_whole_sixteenths = from_sixteenths(sixteenths) == length
  if self == :inches and is_whole_sixteenths {
    as_fraction(sixteenths)
  } else {
    @number(length, inch_decimals)
  }
}

fn as_fraction(sixteenths: Int) -> Text {
  whole = sixteenths / 16
  var above = sixteenths % 16, below = 16
  if above == 0 { return "{whole}" }
  while above % 2 == 0 { (above, below) = (above / 2, below / 2) }

  if whole == 0 { "{above}/{below}" } else { "{whole} {above}/{below}" }
}

// Reads "12.5", "12,5" or "12 3/8" in this unit, unless the text names another, as in "40 cm".
pub fn Unit.read(self, text: Str) -> Int? {
  typed = text.trim().lower_ascii()
  for (suffix, size) in [("mm", mm), ("cm", 10 * mm), ("in", inch), ("\"", inch)] {
    if typed.strip_suffix(suffix) is some(amount) { return read_amount(amount.trim(), size) }
  }

  read_amount(typed, if self == :inches { inch } else { mm })
}

fn read_amount(text: Str, unit_size: Int) -> Int? {
  amount = try (if text.has('/') { read_fraction(text) } else { read_decimal(text) })
  Int(try u32.of(try (amount * F64(unit_size)).round().to_int()))
}

fn read_decimal(text: Str) -> F64? {
  // "1,200" is 1200 to some people and 1.2 to others, and a wrong guess would waste a board.
  if text.cut(',').1?.size == 3 { return none }
  if not text.bytes.all(c => c is '0'..='9' | '.' | ',') { return none }
  text.replace(",", ".").to_float()
}

fn read_fraction(text: Str) -> F64? {
  (whole, fraction) = match text.cut(' ') {
    (before, some(after)) => (try before.parse_digits(10), after.trim())
    else => (0, text)
  }

  (above, some(below)) = fraction.cut('/') else return none
  divisor = try below.parse_digits(10)
  if divisor == 0 { return none }
  F64(whole) + F64(try above.parse_digits(10)) / F64(divisor)
}
