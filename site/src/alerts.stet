// What the officer is told as the day goes on.
import widgets/toasts
import ./rules/clock { Minute, time_text }
import ./rules/day { Day }
import ./rules/ground { Neighbor }
import ./rules/stopping { Reason }

table news(reason: Reason) -> Str {
  :limit_lost  => "a limit can no longer be kept"
  :goes_over   => "your plan now goes over a limit"
  :way_out     => "there's a way to keep every limit after all"
  :cheaper_way => "there's a cheaper way to keep the limits"
}

pub fn announce_stop(reason: Reason, minute: Minute) {
  kind = if reason == :cheaper_way { toasts.Kind.info } else { toasts.Kind.warning }
  toasts.show("Stopped at {time_text(minute)}: {news(reason)}.", kind: kind)
}

pub fn announce_gaps(day: Day) {
  for neighbor in Neighbor.all {
    if day.ledger(neighbor).gaps().any(((from, _)) => from == day.minute - 1) {
      toasts.show(
        "{neighbor.label}'s meter is out. The gap is marked unknown, and won't count as quiet.",
        kind: :warning,
      )
    }
  }
}
