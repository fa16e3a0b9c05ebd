// How figures, names and lists are written.
import ./rules/game { Phase }
import ./rules/ledger { Developer }

pub fn money(thousands: Int) -> Text {
  "{if thousands < 0 { "−" } else { "" }}${thousands.abs().with_commas()}k"
}

pub fn money_between(least: Int, most: Int) -> Text {
  if least == most { money(least) } else { "{money(least)}–{money(most)}" }
}

// The words under the player's cash.
pub fn cash_caption(phase: Phase) -> Str {
  if phase == :over { "in cash" } else { "to spend" }
}

pub fn meters(decimeters: Int) -> Text { "{tenths(decimeters)} m" }

pub fn meters_between(lowest: Int, highest: Int) -> Text { "{tenths(lowest)}–{meters(highest)}" }

fn tenths(number: Int) -> Text { "{number / 10}.{number % 10}" }

// A developer's name in the middle of a sentence.
pub fn whom(developer: Developer) -> Text {
  if developer == :you { "you" } else { developer.label }
}

pub fn listed(names: [Text]) -> Text {
  if names.size < 2 { return names.join("") }
  "{names[..names.size - 1].join(", ")} and {names[names.size - 1]}"
}

expect money(1250) == "$1,250k" and money(-1250) == "−$1,250k"
expect money_between(0, 39) == "$0k–$39k" and money_between(39, 39) == "$39k"
expect meters_between(650, 723) == "65.0–72.3 m"
expect listed(["Kettle"]) == "Kettle"
expect listed(["Kettle", "Ember", "Ladle"]) == "Kettle, Ember and Ladle"
