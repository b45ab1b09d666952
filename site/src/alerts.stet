// What the officer is told as the day goes on.
import widgets/toasts
import ./rules/advice { Standing }
import ./rules/clock { Minute, time_text }
import ./rules/day { Day }
import ./rules/ground { Neighbor }

table news(standing: Standing) -> Str? {
  :within      => none
  :could_save  => "there's a cheaper way to keep the limits"
  :over        => "your plan now goes over a limit"
  :beyond_help => "a limit can no longer be kept"
}

// Tells of a new standing, and returns whether it's one that the clock should stop for.
pub fn announce(standing: Standing, minute: Minute) -> Bool {
  // Only a plan that needs nothing from the officer lets the clock run on.
  claim result == (standing != :within)

  reason = news(standing) else return false
  kind = if standing == :could_save { toasts.Kind.info } else { toasts.Kind.warning }
  toasts.show("Stopped at {time_text(minute)}: {reason}.", kind: kind)
  true
}

pub fn announce_gaps(day: Day) {
  for neighbor in Neighbor.all {
    if day.ledger(neighbor).gaps().any(((from, _)) => from == day.minute - 1) {
      toasts.show(
        "{neighbor.label}'s meter is out. The gap is marked unknown, and won't count as quiet.",
        kind: :warning,
      )
    }
  }
}
