// What the officer is told as the day goes on.
import widgets/toasts
import ./rules/advice { Review }
import ./rules/clock { Minute, time_text }
import ./rules/day { Day }
import ./rules/ground { Neighbor }
import ./rules/plan { Forecast }
import ./rules/stopping { Reason }
import ./views/wording

fn news(reason: Reason, forecast: Forecast) -> Text {
  match reason {
    :in_danger => wording.dangers(forecast, "it's too late for")
    :goes_over => "your plan now goes over a limit"
    :way_out => "there's a way to keep every limit after all"
    :cheaper_way => "there's a cheaper way to keep the limits"
  }
}

// A last warning that comes with another reason shares its message.
pub fn announce_stop(now: Review, reason: Reason?, last_warning: Minute?) {
  var parts = List<Text>()
  if reason is some(it) { parts.push(news(it, now.forecast)) }
  if last_warning is some(minute) {
    parts.push("this is the last warning to act by {time_text(minute)}")
  }

  message = "Stopped at {time_text(now.minute)}: {parts.join(", and ")}."
  match reason {
    some(:in_danger) => show_danger(message)
    some(:cheaper_way) => toasts.show(message, kind: :info)
    else => toasts.show(message, kind: :warning)
  }
}

// This has a button since only such a toast can be taken back, by stopping the action.
action show_danger(message: Text) {
  overlap if running

  _ = await toasts.show_with_button(message, "OK", kind: :warning, duration: 5s)
}

// On a new day, it's no longer too late for anyone.
pub fn withdraw_dangers() { show_danger.stop() }

pub fn announce_gaps(day: Day) {
  for neighbor in Neighbor.all {
    if day.ledger(neighbor).gaps().any(((from, _)) => from == day.minute - 1) {
      toasts.show(
        "{neighbor.label}'s meter is out. The gap is marked unknown, and won't count as quiet.",
        kind: :warning,
      )
    }
  }
}
