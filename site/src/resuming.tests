// Lets a page test begin at any moment of any day, and go on to any other.
import json
import test_tabs { BrowserTab, css, open_tab, role, wait }
import ./rules/clock { read_time }
import ./rules/diary { Diary }
import ./rules/machines { Machine }

pub fn open_diary(diary: Diary) -> BrowserTab {
  tab = open_tab("/")
  tab.store(:tab, "diary", json.encode(diary), is_heard: false)
  tab.reload()
  tab
}

// Lets the day go on until this very minute, through any stops.
pub fn go_on_to(tab: BrowserTab, time: Str) {
  goal = read_time(time) else panic("not a time")
  tab.click("Slow")
  loop {
    now = read_time(tab.texts(role(:timer))[0]) else panic("no clock")
    expect now <= goal
    if now == goal { break }
    if goal - now >= 30 {
      tab.click("+30 min")
    } else {
      if tab.is_visible("Run clock") { tab.click("Run clock") }
      wait(400ms)
    }
  }

  if tab.is_visible("Stop clock") { tab.click("Stop clock") }
}

pub fn book(tab: BrowserTab, machine: Machine, from: Str, until: Str) {
  tab.click(css(".strips .tone-{machine.name} + button"))
  tab.type("From", from)
  tab.type("Until", until)
  tab.click("Book pause")
}
