// The whole page on phones and tablets. Every test of fitting a small window is here.
import test_tabs { BrowserTab, css, open_tab, role }
import ./page_helpers { map_picture, marked, open_diary, open_phone, plan_of }
import ./rule_helpers { only, set_of }
import ./rules/clock { at }
import ./rules/diary { Change, Diary }
import ./rules/ground { district, point }
import ./rules/machines { Machine, no_machines }
import ./rules/schedule
import ./rules/screens

with test_tabs

fn scrolled(tab: BrowserTab) -> F64 { -tab.bounding_box(css("html")).y }

// Swipes 20 m up the map, and returns the pixels by which that scrolled the page.
fn swipe_up(tab: BrowserTab, x: F64, y: F64) -> F64 {
  (page, map) = (css("html"), tab.bounding_box(map_picture))
  scale = map.width / district.width()
  (east, south) = (map.x + x * scale, scrolled(tab) + map.y + y * scale)

  // The place is first brought well clear of the top bar.
  tab.scroll_by(page, 0.0, south - scrolled(tab) - 300.0)
  tab.finger_down(page, east, south)
  before = scrolled(tab)
  tab.finger_move(page, east, south - 20.0 * scale)
  tab.finger_up()
  scrolled(tab) - before
}

fn is_in_view(tab: BrowserTab, target: Str, width: Int, height: Int) -> Bool {
  tab.bounding_boxes(target).all(box => {
    box.x >= 0.0
      and box.x + box.width <= F64(width)
      and box.y >= 0.0
      and box.y + box.height <= F64(height)
  })
}

// Whether anything sticks out of the window's sides, or is cut off by the panel that it's in.
fn is_too_wide(tab: BrowserTab) -> Bool {
  tab.overflows_horizontally(css("html, header, .map, .panel, dialog"))
}

// The page fits.

test "the page fits a phone, a tablet and a laptop, and no table is cut off" {
  tab = open_tab("/")
  tab.resize(each(375, 820, 1000, 1200), 800)
  expect not tab.overflows_horizontally(css("html"))
  (panel, switch) = (tab.bounding_box(css(".machines")), tab.bounding_box("Truck 2 runs"))
  expect switch.x + switch.width <= panel.x + panel.width
}

test "from 320 px up, the page fits, and the whole top bar stays in view with its message" {
  set_time_limit(120s)

  // These have the longest messages, the longest sum lost and the report.
  silent = Change { minute: at(9, minutes: 30), orders: only(no_machines) }
  quiet = Change { minute: at(15, minutes: 8), orders: only(set_of([:truck_1])) }
  diary = each(
    Diary { day: 2, minute: at(17, minutes: 10) },
    Diary { day: 2, minute: quiet.minute, changes: [quiet] },
    Diary { day: 100, minute: at(17, minutes: 50), changes: [silent] },
  )
  tab = open_phone(320, 700, diary: diary)
  tab.press("n")
  for width in [320, 340, 360, 375, 389, 390, 420, 521, 667, 721, 844, 1024] {
    tab.resize(width, 700)
    tab.scroll_by(css("html"), 300.0, 900.0)
    expect not is_too_wide(tab)
    expect is_in_view(tab, css(".console > header :is(svg, button, strong)"), width, 700)
    if tab.count(css(".toast")) > 0 {
      list = tab.bounding_box(css(".toasts"))
      expect is_in_view(tab, css(".toast"), width, 700)
      expect list.y + list.height <= tab.bounding_box(css(".period")).y
    }
  }
}

test "the dialogs fit the narrowest phone" {
  tab = open_phone(320, 700)
  tab.tap(each("How it works", "Book a pause for Drill 1"))
  expect tab.count(role(:dialog)) == 1 and not is_too_wide(tab)
}

// Messages stay in view.

test "on a narrow phone, the last warning and the help button stay in view beside the advice" {
  width = each(320, 360, 375)
  tab = open_phone(width, 700, diary: Diary { minute: at(14, minutes: 50) })
  tab.tap("+30 min")
  tab.scroll_by(css("html"), 0.0, tab.bounding_box(css(".advice")).y - 200.0)
  expect tab.is_visible("Stopped at 15:00: this is the last warning to act by 15:30.")
  expect not tab.overflows_horizontally(css("html"))
  expect [css(".title svg"), css(".toast"), "How it works"].all(
    it => is_in_view(tab, it, width, 700)
  )
}

test "messages stay in the top bar, above the clock, with the newest in full view" {
  set_time_limit(120s)
  tab = open_diary(Diary { day: 2, minute: 530 })
  for _ in 0..3 { tab.press("n") }
  expect tab.count(css(".toast")) == 3
  for width in [375, 820, 1200, 1920] {
    tab.resize(width, 800)
    for scroll in [0.0, 600.0] {
      tab.scroll_by(css("html"), 0.0, scroll)
      list = tab.bounding_box(css(".toasts"))
      expect list.y >= 0.0 and list.y + list.height <= tab.bounding_box(css(".period")).y
      newest = tab.bounding_box(css(".toast", showing: "Stopped at 17:17"))
      expect newest.x >= list.x and newest.x + newest.width <= list.x + list.width
      expect newest.y >= list.y and newest.y + newest.height <= list.y + list.height
    }
  }
}

test "on a phone or a tablet, a message leaves the logo whole, and still fits above the clock" {
  set_time_limit(120s)
  tab = open_phone(360, 800, diary: Diary { day: 2, minute: 550 })
  tab.press("n")
  for width in [360, 375, 820] {
    tab.resize(width, 800)
    (logo, list) = (tab.bounding_box(css(".title svg")), tab.bounding_box(css(".toasts")))
    expect tab.has_text(css(".toast"), "Stopped at 17:17") and logo.x + logo.width <= list.x
    expect list.y + list.height <= tab.bounding_box(css(".period")).y
  }
}

// A finger can use the controls, and scroll from the map.

test "a finger can mark a machine on a phone" {
  tab = open_phone(375, 700)
  tab.tap("Drill 3 needed")
  (star, panel) = (tab.bounding_box("Drill 3 needed"), tab.bounding_box(css(".strips")))
  expect marked(tab) == ["D3"] and star.width >= 36.0 and star.height >= 36.0
  expect star.x + star.width <= panel.x + panel.width
}

test "a finger can book a pause on a phone" {
  tab = open_phone(375, 700)
  tab.tap("Book a pause for Truck 1")
  form = tab.bounding_box(css("dialog"))
  expect form.x >= 0.0 and form.x + form.width <= 375.0
  expect not tab.overflows_horizontally(css("dialog"))
  tab.tap("Book pause")
  expect plan_of(tab)[0] == "$180"
}

test "a swipe on an empty part of the map scrolls the page, and a screen can still be dragged" {
  (width, height) = each((844, 390), (1024, 768))
  tab = open_phone(width, height)
  expect swipe_up(tab, 125, 55) > 50.0 and tab.texts(css(".own .loss")) == ["$0"]
  expect swipe_up(tab, 43, 76) == 0.0
  expect tab.attribute("Screen B", "transform") == "translate(43 56) rotate(90)"
}

test "wherever on the map a swipe begins, it scrolls and gives no order, unless it's on a screen" {
  set_time_limit(120s)
  (width, height) = each((667, 375), (1024, 600), (320, 480))
  tab = open_phone(width, height)
  on_machines = Machine.all.map(it => schedule.place(it, at(9, minutes: 30)))
  elsewhere = List.filled_by(8, i => point(10.0 + 22.0 * F64(i), 45.0 + F64(i * 17 % 50)))
  walls = screens.walls_of(screens.first_layout)
  for start in on_machines + elsewhere {
    posts = walls.flat_map(it => [it.start, it.start + it.span * 0.5, it.start + it.span])
    if posts.any(it => (it - start).length() < 9.0) { continue }
    expect swipe_up(tab, start.x, start.y) > 10.0
    expect tab.texts(css(".own .loss, [role=timer]")) == ["09:30", "$0"]
  }
}
