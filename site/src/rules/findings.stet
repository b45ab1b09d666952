// What the console remembers of its searches, and when it searches again.
//
// A search is slow, and may not find the same plan twice, since other marks or screens send it
// another way. So its findings are kept, and the advice judges them afresh after every change.
// Nothing outside this file can change them, and starting a day forgets them all.
import ./choice { Choice }
import ./day { Day, Orders }
import ./diary { Diary }
import ./machines { MachineSet, no_machines }
import ./placing
import ./screens { Layout }
import ./sparing { sparable }
import ./timed_advice { timed_choice }

const minutes_between_searches = 10

pub type Findings {
  // The layouts for the whole-day choices. Each search replaces them, but carries over the best.
  // They're saved.
  pub readonly proposed: List<Layout>,
  // The layout for the timed choice. It stays until a search finds a cheaper timed plan with
  // another, and it's saved.
  pub readonly timed_layout: Layout,
  // The first choices that were shown before a mark, a moved screen or a reload changed the advice.
  // They stay on offer, so that trying a mark is free, and are forgotten when the clock goes on.
  // They're saved, along with the one that's showing.
  pub readonly shown: List<Orders>,
  // Marks can draw the timed layout away from the best one for no marks, and `shown` makes up for
  // that only within the minute. So this is noted as the first mark goes on, and comes back as the
  // last comes off, however much later. It isn't saved, and a reload sets it to `timed_layout`.
  layout_before_marks: Layout,
}

// The findings as a day is opened. A new day's diary has none, so it starts from nothing.
pub fn Findings.new(saved: Diary, day: Day) -> Findings {
  var findings = Findings {
    proposed: saved.proposed,
    timed_layout: saved.timed_layout else day.layout,
    shown: saved.shown,
    layout_before_marks: day.layout,
  }

  findings.search(day, diary.orders_at(saved.changes, saved.minute).layout, saved.needed)
  findings.layout_before_marks = findings.timed_layout
  findings
}

// This runs when a choice is applied or the screens are put back, and for the events below. What
// was found before is tried again by both searches, so that neither can lose it. `start` is always
// where the officer's orders put the screens.
pub fn Findings.search(edit self, day: Day, start: Layout, needed: MachineSet) {
  found = @proposed + @shown.map(it => it.layout)
  @proposed = placing.search(day, start, found, needed)
  spared = sparable(day, @proposed, needed)
  timed = timed_choice(day, [@timed_layout] + @proposed, needed: spared, shown: @shown)
  if timed is some(choice) { @timed_layout = choice.orders.layout }
}

pub fn Findings.after_minute(edit self, day: Day, start: Layout, needed: MachineSet) {
  @shown = []
  if day.minute % minutes_between_searches == 0 { @search(day, start, needed) }
}

// `first` is the first choice that's showing.
pub fn Findings.after_moving_screen(
  edit self,
  day: Day,
  start: Layout,
  needed: MachineSet,
  first: Choice?,
) {
  @shown = @shown_with(first)
  @search(day, start, needed)
}

// `was_needed` and `first` are the marks and the first choice from just before the change.
pub fn Findings.after_marking(
  edit self,
  day: Day,
  start: Layout,
  needed: MachineSet,
  was_needed: MachineSet,
  first: Choice?,
) {
  @shown = @shown_with(first)
  if was_needed == no_machines { @layout_before_marks = @timed_layout }
  if needed == no_machines { @timed_layout = @layout_before_marks }
  @search(day, start, needed)
}

// A mark gives way only after a search for this very moment. The timed layout may have room too.
pub fn Findings.before_giving_way(edit self, day: Day, start: Layout, needed: MachineSet) {
  @proposed.push(@timed_layout)
  @search(day, start, needed)
}

// The plans that were shown, and the first choice if it isn't among them yet.
pub fn Findings.shown_with(self, first: Choice?) -> List<Orders> {
  match first {
    some(choice) if not @shown.has(choice.orders) => @shown + [choice.orders]
    else => @shown
  }
}
