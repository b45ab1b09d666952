// How the console works, in a dialog.
import widgets/dialog
import widgets/shortcuts
import ../console
import ../keys
import ../rules/clock { time_text }
import ../rules/day { move_cost }
import ../rules/diary { arrival }

var is_open = false

pub fn open() {
  console.stop_clock()
  @is_open = true
}

pub view Help() {
  if @is_open {
    <dialog.Dialog class="help" aria-label="How it works" on.close={@is_open = false}>
      <h2 tabindex="-1" autofocus>"How it works"</h2>
      <p>
        "You're the site's compliance officer. Each neighbor has a limit on the average noise from 08:00 to 18:00, traffic included. Keep all four, and lose as little production as you can. The site and its limits are made up."
      </p>
      <div class="topics">
        <Topic title="Noise is spent like money">
          "Sounds add up as energy, so two machines of 70 dB make 73 dB. A limit is therefore an allowance for the day, and an hour at 3 dB over it spends two hours' worth."
        </Topic>
        <Topic title="The meters hear everything at once">
          "The console knows where each machine is and when it runs, but not how loud it really is. It works that out as they start and move, and projects on the loud side while it's unsure."
        </Topic>
        <Topic title="A gap is never quiet">
          "When a meter is out, its minutes are marked unknown. Each is charged at the limit, the average so far or the console's estimate, whichever is loudest."
        </Topic>
        <Topic title="Screens and pauses">
          "A screen takes off up to 10 dB, and does most right beside a machine. Trying places is free until the clock goes on, and then each move costs ${move_cost}. Every choice that's offered keeps all four projections within their limits."
        </Topic>
        <Topic title="Booking a pause">
          "Each machine can have one pause, which you book beside its strip. It stops and restarts by itself. Pressing a machine restarts it if it's paused, and otherwise pauses it until 18:00."
        </Topic>
        <Topic title="The timed choice">
          "It pauses machines for just as long as it takes to leave everyone 2% to spare. A tag that's only underlined in color is a machine that does part of its work. Applying any choice replaces all your bookings."
        </Topic>
        <Topic title="Needed machines">
          "Mark a machine as needed with the star beside its strip, and the advice plans around it. If it finds no way to keep the limits without pausing one, it says so. A mark isn't an order, and you can still pause the machine yourself."
        </Topic>
      </div>
      <h3>"Keys"</h3>
      <shortcuts.Sheet class="key-list" commands={keys.commands}/>
      <p class="faint">
        "When a screen has the focus, the arrow keys move it, R turns it, and T turns it a little. With Shift, it moves farther or turns back."
      </p>
      <footer>
        <button on.click={start_over()}>"Start this day over"</button>
        <button class="primary" on.click={@is_open = false}>"Back to the site"</button>
      </footer>
    </dialog.Dialog>
  }
}

action start_over() {
  skip if running

  if console.has_begun() {
    is_sure = await dialog.confirm(
      "Start this day over?",
      detail: "The clock goes back to {time_text(arrival)}, and all your orders are forgotten.",
      accept: "Start over",
      decline: "Keep this day",
      is_destructive: true,
    )

    if not is_sure { return }
  }

  console.start_day(console.day.world.seed)
  @is_open = false
}

view Topic(title: Str, children: view()) {
  <div><h3>{title}</h3><p class="faint">children()</p></div>
}
