// The keyboard's shortcuts.
import widgets/shortcuts { Command }
import ./console
import ./dragging
import ./rules/ground { Neighbor }
import ./views/help

pub type Action = toggle_clock | skip | apply_best | select(Neighbor) | show_help

pub const commands: List<Command<Action>> = [
  Command { id: :toggle_clock, label: "Run or stop the clock", keys: "c" },
  Command { id: :skip, label: "Go on half an hour", keys: "n" },
  Command { id: :apply_best, label: "Apply the first choice", keys: "a" },
  Command { id: :select(:alder), label: "Look at Alder Court", keys: "1" },
  Command { id: :select(:school), label: "Look at Linnet School", keys: "2" },
  Command { id: :select(:mill), label: "Look at Mill Lofts", keys: "3" },
  Command { id: :select(:birch), label: "Look at Birch House", keys: "4" },
  Command { id: :show_help, label: "Show this help", keys: "?" },
]

var listener = shortcuts.Listener()

pub fn press(event: KeyEvent) {
  if dragging.is_active {
    if event.key == "Escape" { dragging.cancel() }
    return
  }

  chosen = @listener.press(event, commands) else return

  // A held key acts once, or it would send the clock on from a stop that the officer hasn't seen.
  if event.repeat { return }
  match chosen {
    :toggle_clock => console.toggle_clock()
    :skip => console.skip_half_an_hour()
    :apply_best => if console.choices.first() is some(best) { console.give(best.orders) }
    :select(neighbor) => console.select(neighbor)
    :show_help => help.open()
  }
}
