// Wording that the warnings, the instructions and the drawings have in common.
import ./fitting { Shortfall }
import ./units { Unit }

// As in "A, B and C".
pub fn listed(words: [Text]) -> Text {
  if words.size < 2 { return words.join("") }
  "{words[..words.size - 1].join(", ")} and {words[words.size - 1]}"
}

// As in "strip A", or "strips A and B".
pub fn strips_in_words(letters: [Text]) -> Text {
  "{if letters.size == 1 { "strip" } else { "strips" }} {listed(letters)}"
}

// As in "3 mm too wide and 1 mm too deep".
pub fn shortfall_in_words(shortfall: Shortfall, unit: Unit) -> Text {
  var ways = List<Text>()
  if shortfall.width > 0 { ways.push("{unit.show_gap(shortfall.width)} too wide") }
  if shortfall.depth > 0 { ways.push("{unit.show_gap(shortfall.depth)} too deep") }
  ways.join(" and ")
}

expect listed(["A", "K", "AB"]) == "A, K and AB"
