// The title, the clock and its controls.
import icons { Icon }
import ../console { Speed }
import ../rules/clock { period, time_text }
import ../rules/figures { dollars, percent_of_day }
import ./help

pub view TopBar() {
  <header>
    <div class="title">
      <Icon name={icons.audio_lines}/>
      <div>
        <h1>"The Site's Noise Allowance"</h1>
        <p class="faint">"Keep four neighbors within their limits, and the site at work."</p>
      </div>
    </div>
    <div class="period">
      <strong role="timer" aria-label="Site time">{time_text(console.day.minute)}</strong>
      <div class="track">
        <div style.width="{percent_of_day(console.day.minute)}%"></div>
      </div>
      <span class="faint">"Day {console.day.world.seed} ends {time_text(period)}"</span>
    </div>
    <p class="lost">
      <span class="faint">"Lost so far "</span><strong>{dollars(console.day.lost())}</strong>
    </p>
    <ClockControls/>
  </header>
}

view ClockControls() {
  live is_over = console.day.is_over()

  <div class="controls">
    <button class="primary run" disabled={@is_over} on.click={console.toggle_clock()}>
      if console.is_running {
        <Icon name={icons.pause}/>"Stop clock"
      } else {
        <Icon name={icons.play}/>"Run clock"
      }
    </button>
    <button disabled={@is_over} on.click={console.skip_half_an_hour()}>"+30 min"</button>
    <div class="segmented" role="group" aria-label="Speed">
      for speed in Speed.all {
        <button aria-pressed={speed == console.speed} on.click={console.set_speed(speed)}>
          {speed.label}
        </button>
      }
    </div>
    <button class="icon" aria-label="How it works" data-tip="How it works" on.click={help.open()}>
      <Icon name={icons.circle_question_mark}/>
    </button>
  </div>
}
