import test_tabs { BrowserTab, css, open_blank_tab, open_tab, role }
import ../resuming { open_phone }

with test_tabs

fn touch(tab: BrowserTab, x: F64, y: F64) { tab.finger_down(role(:group, "The site"), x, y) }

fn swipe(tab: BrowserTab, from: (F64, F64), to: (F64, F64)) {
  touch(tab, from.0, from.1)
  tab.finger_move(role(:group, "The site"), to.0, to.1)
  tab.finger_up()
}

fn places(tab: BrowserTab) -> List<Text> {
  ["A", "B", "C"].map(it => tab.attribute("Screen {it}", "transform") else panic("no place"))
}

fn paused(tab: BrowserTab) -> List<Text> { tab.texts(css(".machine:has(.paused)")) }

fn price(tab: BrowserTab) -> Text { tab.texts(css(".own .loss"))[0] }

test "a screen's letter answers a finger, though a machine stands beside it" {
  tab = open_phone(390, 844)
  touch(tab, 70, 33)
  tab.finger_up()
  expect paused(tab).is_empty() and price(tab) == "$0"
  swipe(tab, (70, 33), (90, 50))
  expect places(tab)[0] == "translate(90 50) rotate(0)" and price(tab) == "$120"
}

test "a machine's label counts as the machine, for a finger or a mouse" {
  is_phone = each(true, false)
  tab = if is_phone { open_phone(390, 844) } else { open_tab("/") }
  if is_phone {
    touch(tab, 88, 75.4)
    tab.finger_up()
  } else {
    tab.point_at(role(:group, "The site"), 88, 72.9)
    tab.pointer_down()
    tab.pointer_up()
  }

  expect paused(tab) == ["T2"] and price(tab) == "$900"
  expect tab.texts(css(".has-booking")) == ["09:30–18:00"]
}

test "of two screens side by side, a finger moves or turns the one that it's on" {
  (from, to, b, c) = each(
    ((43.0, 76.0), (88.0, 56.0), "translate(88 56) rotate(90)", "translate(47 76) rotate(90)"),
    ((43.0, 83.0), (50.0, 83.0), "translate(44 76) rotate(45)", "translate(47 76) rotate(90)"),
    ((47.0, 76.0), (88.0, 56.0), "translate(43 76) rotate(90)", "translate(88 56) rotate(90)"),
    ((47.0, 83.0), (54.0, 83.0), "translate(43 76) rotate(90)", "translate(47 76) rotate(45)"),
  )
  tab = open_phone(390, 844)
  swipe(tab, from, to)
  expect places(tab)[1..] == [b, c]
}
