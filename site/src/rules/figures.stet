// How amounts are written, so that rounding never flatters.
import ./clock { period }
import ./sound

// An average level, to a tenth of a decibel. One that's over the limit by however little is shown
// as over it. `limit` is an energy, like `total`.
pub fn average_shown(total: Int, minutes: Int, limit: Int) -> F64 {
  level = sound.average_level(total, minutes).round_to(1)
  least_over = sound.level(F64(limit)).round_to(1) + 0.1
  if total > limit * minutes { max(level, least_over) } else { level }
}

pub fn percent(part: Int, whole: Int) -> F64 {
  if whole == 0 { 0.0 } else { F64(part) * 100.0 / F64(whole) }
}

// How far across a picture of the whole day a minute is, or how wide so many minutes are.
pub fn percent_of_day(minutes: Int) -> F64 { percent(minutes, period).round_to(2) }

// A share that's small but real isn't shown as nothing.
pub fn share_text(part: Int, whole: Int) -> Text {
  share = percent(part, whole)
  if 0.0 < share < 0.5 { "<1%" } else { "{share.to_fixed(0)}%" }
}

pub fn dollars(amount: Int) -> Text { "${amount.with_commas()}" }

// Joins words as in "A, B and C".
pub fn in_words(items: [Text]) -> Text {
  if items.size <= 1 { return items.join("") }
  "{items[..items.size - 1].join(", ")} and {items[items.size - 1]}"
}

expect average_shown(600 * 10_000_000, 600, 10_000_000).to_fixed(1) == "70.0"
expect average_shown(600 * 10_000_000 + 1, 600, 10_000_000).to_fixed(1) == "70.1"
expect average_shown(600 * 20_000_000, 600, 10_000_000).to_fixed(1) == "73.0"
expect share_text(1, 1000) == "<1%" and share_text(0, 1000) == "0%" and share_text(0, 0) == "0%"
expect share_text(426, 1000) == "43%"
expect percent_of_day(0) == 0.0 and percent_of_day(71) == 11.83 and percent_of_day(period) == 100.0
expect dollars(4370) == "$4,370"
expect in_words([]) == "" and in_words(["A"]) == "A" and in_words(["A", "B", "C"]) == "A, B and C"
