// What the page tests share, for opening the page, acting on it and reading it back. A helper that
// only one file uses stays in that file.
import json
import test_tabs { BrowserTab, css, open_blank_tab, open_tab, role, wait }
import ./rules/clock { read_time, time_text }
import ./rules/diary { Diary }
import ./rules/machines { Machine }

pub const map_picture = role(:group, "The site")

// Opens the page at any moment of any day.
pub fn open_diary(diary: Diary) -> BrowserTab {
  tab = open_tab("/")
  reload_with(tab, json.encode(diary))
  tab
}

// The same with a touch screen of this size.
pub fn open_phone(width: Int, height: Int, diary: Diary = Diary {}) -> BrowserTab {
  tab = open_blank_tab()
  tab.add_touch_screen()
  tab.resize(width, height)
  tab.store(:tab, "diary", json.encode(diary), is_heard: false)
  tab.visit("/")
  tab
}

// Reloads the page as if this were the text that it had saved.
pub fn reload_with(tab: BrowserTab, saved: Text?) {
  tab.store(:tab, "diary", saved, is_heard: false)
  tab.reload()
}

// Lets the day go on until this very minute, through any stops.
pub fn go_on_to(tab: BrowserTab, time: Str) {
  goal = read_time(time) else panic("not a time")
  tab.click("Slow")
  loop {
    now = read_time(tab.texts(role(:timer))[0]) else panic("no clock")
    expect now <= goal
    if now == goal { break }
    if goal - now >= 30 {
      tab.click("+30 min")
    } else {
      if tab.is_visible("Run clock") { tab.click("Run clock") }
      wait(400ms)
    }
  }

  if tab.is_visible("Stop clock") { tab.click("Stop clock") }
}

pub fn book(tab: BrowserTab, machine: Machine, from: Str, until: Str) {
  tab.click(css(".strips .tone-{machine.name} + button"))
  tab.type("From", from)
  tab.type("Until", until)
  tab.click("Book pause")
}

// Points on the map are in its own meters.
pub fn point_on_map(tab: BrowserTab, x: F64, y: F64) { tab.point_at(map_picture, x, y) }

pub fn headline_of(tab: BrowserTab) -> Text { tab.texts(css(".advice h2")).join("") }

// The price of "Your plan", and whether it complies.
pub fn plan_of(tab: BrowserTab) -> List<Text> { tab.texts(css(".own .loss, .own .mark")) }

pub fn dollars_in(price: Str) -> Int {
  price[1..].replace(",", "").to_int() else panic("not a price")
}

// The price of the first choice.
pub fn first_price(tab: BrowserTab) -> Int { dollars_in(tab.texts(css(".best .loss"))[0]) }

// The marks, which have to be the same beside the strips and on the map.
pub fn marked(tab: BrowserTab) -> List<Text> {
  pressed = Machine.all.filter(it => tab.attribute("{it.label} needed", "aria-pressed") == "true")
  tags = pressed.map(it => "{it.tag}")
  expect tab.texts(css(".machine:has(.needed)")) == tags
  tags
}

pub fn place_of(tab: BrowserTab, screen: Str) -> Text {
  tab.attribute(screen, "transform") else panic("the screen has no place")
}

// The times at which each part of this kind on a strip is drawn to start and to end.
pub fn drawn(tab: BrowserTab, machine: Machine, kind: Str) -> List<Text> {
  strip = ".strips .strip.tone-{machine.name}"
  whole = tab.bounding_box(css(strip))
  List.filled_by(tab.count(css("{strip} .{kind}")), i => {
    part = tab.bounding_box(css("{strip} :nth-child({i + 1} of .{kind})"))
    [part.x, part.x + part.width]
      .map(x => time_text(((x - whole.x) * 600.0 / whole.width).round().to_int_clamped(0, 600)))
      .join("-")
  })
}
