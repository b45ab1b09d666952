// What the page tests share, such as beginning at any moment of any day.
import json
import test_tabs { BrowserTab, css, open_blank_tab, open_tab, role, wait }
import ./rules/clock { read_time, time_text }
import ./rules/diary { Diary }
import ./rules/machines { Machine }

pub fn open_diary(diary: Diary) -> BrowserTab {
  tab = open_tab("/")
  tab.store(:tab, "diary", json.encode(diary), is_heard: false)
  tab.reload()
  tab
}

// The same with a touch screen of this size.
pub fn open_phone(width: Int, height: Int, diary: Diary = Diary {}) -> BrowserTab {
  tab = open_blank_tab()
  tab.add_touch_screen()
  tab.resize(width, height)
  tab.store(:tab, "diary", json.encode(diary), is_heard: false)
  tab.visit("/")
  tab
}

// Lets the day go on until this very minute, through any stops.
pub fn go_on_to(tab: BrowserTab, time: Str) {
  goal = read_time(time) else panic("not a time")
  tab.click("Slow")
  loop {
    now = read_time(tab.texts(role(:timer))[0]) else panic("no clock")
    expect now <= goal
    if now == goal { break }
    if goal - now >= 30 {
      tab.click("+30 min")
    } else {
      if tab.is_visible("Run clock") { tab.click("Run clock") }
      wait(400ms)
    }
  }

  if tab.is_visible("Stop clock") { tab.click("Stop clock") }
}

pub fn book(tab: BrowserTab, machine: Machine, from: Str, until: Str) {
  tab.click(css(".strips .tone-{machine.name} + button"))
  tab.type("From", from)
  tab.type("Until", until)
  tab.click("Book pause")
}

// The times at which each part of this kind on a strip is drawn to start and to end.
pub fn drawn(tab: BrowserTab, machine: Machine, kind: Str) -> List<Text> {
  strip = ".strips .strip.tone-{machine.name}"
  whole = tab.bounding_box(css(strip))
  List.filled_by(tab.count(css("{strip} .{kind}")), i => {
    part = tab.bounding_box(css("{strip} :nth-child({i + 1} of .{kind})"))
    [part.x, part.x + part.width]
      .map(x => time_text(((x - whole.x) * 600.0 / whole.width).round().to_int_clamped(0, 600)))
      .join("-")
  })
}
