// What both charts share. The day runs from left to right.
import ../console
import ../rules/clock { period, time_text }
import ../rules/figures { percent_of_day }
import ../rules/ground { Point, point }
import ../rules/ledger { Ledger }

// The picture is stretched to fit, and its labels are laid over it so that they keep their size.
// Across it, a unit is a minute.
const height = 200.0

// The values at the bottom and the top of a chart.
pub data Scale { low: F64, high: F64 }

pub fn Scale.at(self, minute: Int, value: F64) -> Point {
  point(F64(minute), height * (@high - value.clamp(@low, @high)) / (@high - @low))
}

fn Scale.percent_down(self, value: F64) -> F64 { (@at(0, value).y * 100.0 / height).round_to(1) }

pub view Plot(
  label: Str,
  scale: Scale,
  ticks: List<F64>,
  unit: Str,
  limit: F64,
  ledger: Ledger,
  children: view(),
) {
  <div class="plot">
    <svg viewBox="0 0 {period} {height}" preserveAspectRatio="none" role="img" aria-label={label}>
      for i, tick in ticks key i {
        <path class="grid" d="M 0 {scale.at(0, tick).y} H {period}"/>
      }
      children()
      <path class="limit-line" d="M 0 {scale.at(0, limit).y.round_to(1)} H {period}"/>
      <path class="now" d="M {console.day.minute} 0 V {height}"/>
    </svg>
    for i, tick in ticks key i {
      <span class="tick side" style.top="{scale.percent_down(tick)}%">
        "{tick.to_fixed(0)}{unit}"
      </span>
    }
    for minute in 0..=period by 120 {
      <span class="tick below" style.left="{percent_of_day(minute)}%">{time_text(minute)}</span>
    }
    for (from, until) in ledger.gaps() key from {
      <span
        class="gap"
        role="img"
        aria-label="Unknown from {time_text(from)} to {time_text(until)}"
        style.left="{percent_of_day(from)}%"
        style.width="{percent_of_day(until - from)}%"
      ></span>
    }
  </div>
}
