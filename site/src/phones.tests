// The whole page on small touch screens.
import test_tabs { BrowserTab, css, role }
import ./resuming { open_phone }
import ./rules/clock { at }
import ./rules/diary { Diary }

with test_tabs

const site = role(:group, "The site")

fn scrolled(tab: BrowserTab) -> F64 { -tab.bounding_box(css("html")).y }

// Swipes 20 m up the map, and returns the pixels by which that scrolled the page.
fn swipe_up(tab: BrowserTab, x: F64, y: F64) -> F64 {
  tab.finger_down(site, x, y)
  before = scrolled(tab)
  tab.finger_move(site, x, y - 20.0)
  tab.finger_up()
  scrolled(tab) - before
}

fn is_in_view(tab: BrowserTab, target: Str, width: Int, height: Int) -> Bool {
  tab.bounding_boxes(target).all(box => {
    box.x >= 0.0
      and box.x + box.width <= F64(width)
      and box.y >= 0.0
      and box.y + box.height <= F64(height)
  })
}

test "a swipe on an empty part of the map scrolls the page, and a screen can still be dragged" {
  (width, height) = each((844, 390), (1024, 768))
  tab = open_phone(width, height)
  expect swipe_up(tab, 125, 55) > 50.0 and tab.texts(css(".own .loss")) == ["$0"]
  expect swipe_up(tab, 43, 76) == 0.0
  expect tab.attribute("Screen B", "transform") == "translate(43 56) rotate(90)"
}

test "on a narrow phone, the last warning and the help button stay in view beside the advice" {
  width = each(320, 360, 375)
  tab = open_phone(width, 700, diary: Diary { minute: at(14, minutes: 50) })
  tab.tap("+30 min")
  tab.scroll_by(css("html"), 0.0, tab.bounding_box(css(".advice")).y - 200.0)
  expect tab.is_visible("Stopped at 15:00: this is the last warning to act by 15:30.")
  expect not tab.overflows_horizontally(css("html"))
  expect [css(".title svg"), css(".toast"), "How it works"].all(
    it => is_in_view(tab, it, width, 700)
  )
}
