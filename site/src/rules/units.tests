test "lengths are shown to a tenth of a millimeter, or a hundredth of an inch" {
  expect Unit.millimeters.show(4000) == "400 mm"
  expect Unit.millimeters.show_pair(125, 32) == "12.5 × 3.2 mm"
  expect Unit.inches.show(3810) == "15.00 in"
  expect Unit.inches.show(30) == "0.12 in"
}

test "a length can be typed as a decimal or a fraction, in any unit" {
  expect Unit.millimeters.read(" 12.5 ") == 125
  expect Unit.millimeters.read("12,5") == 125
  expect Unit.millimeters.read("40 CM") == 4000
  expect Unit.millimeters.read("2\"") == 508
  expect Unit.inches.read("1/8") == 32
  expect Unit.inches.read(".5") == 127
  expect Unit.inches.read("12 1/2 in") == 3175
  expect Unit.inches.read("3mm") == 30
}

test "text that isn't plainly one length is refused" {
  text = each("", "mm", "-4", "1e3", "wide", "1/0", "1 2", "1.2.3", "1,200", "3/", "9".repeat(40))
  expect Unit.millimeters.read(text) is none
}

test "a field shows millimeters exactly" (length: u16) {
  expect Unit.millimeters.read(Unit.millimeters.entry(length)) == Int(length)
}

test "a field shows a fraction of an inch as it was typed" {
  typed = each("1/8", "3/16", "1/4", "15", "12 3/8", "20 15/16")
  expect Unit.inches.entry(Unit.inches.read(typed) else 0) == typed
}

test "a range is shown by lengths that are inside it" {
  expect Unit.millimeters.show_range(5, 200) == "0.5 to 20 mm"
  expect Unit.inches.show_range(500, 15_000) == "1.97 to 59.05 in"
}

test "with three decimals, a field shows inches exactly" (length: u16) {
  expect Unit.inches.read(Unit.inches.entry(length, inch_decimals: 3)) == Int(length)
}

// The longest file has 43 strips of 150 mm, and its margins.
test "every length that a drawing can have is written exactly" {
  for length in 0..=70_000 {
    expect in_mm(length)
      == if length % 10 == 0 { "{length / 10}" } else { "{length / 10}.{length % 10}" }
  }
}
