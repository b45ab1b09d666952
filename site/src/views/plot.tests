// These read both charts back from the page. A chart is 200 units high, and a minute is 1 wide.
import test_tabs { BrowserTab, css, open_tab }
import ../reference { allowance, running_totals }
import ../page_helpers { book, open_diary }
import ../rule_helpers { untouched_day }
import ../rules/day { first_orders }
import ../rules/diary { Diary }
import ../rules/pauses { Pause }

with test_tabs

// Each unbroken line of a path.
fn lines_of(tab: BrowserTab, selector: Str) -> List<List<Point>> {
  path = tab.attribute(css(selector), "d") else panic("there's no path")
  path.split('M').list()[1..].map(line => line.words().list().filter_map(pair => {
    (x, y) = pair.cut(',')
    point(try x.to_float(), try (try y).to_float())
  }))
}

// The meter's chart runs from 50 to 85 dB.
fn is_at_level(at: Point, energy: F64) -> Bool {
  (85.0 - at.y * 35.0 / 200.0).is_near(10.0 * energy.log10(), 0.02)
}

test "the meter's line has every reading, and is broken where the meter was out" {
  tab = open_tab("/")
  entries = untouched_day(90).ledger(:birch).entries
  lines = lines_of(tab, ".readings")
  expect lines.map(line => (line[0].x, line.size)) == [(1.0, 71), (88.0, 3)]
  for at in lines[0] + lines[1] {
    expect is_at_level(at, F64(entries[at.x.to_int_clamped() - 1].charge))
  }

  expect tab.count(css(".gap[aria-label='Unknown from 09:11 to 09:27']")) == 2
  expect tab.attribute(css(".meter-chart .limit-line"), "d") == "M 0 85.7 H 600"
  tab.click(css(".neighbor:first-child"))
  expect lines_of(tab, ".readings").size == 1 and tab.count(css(".gap")) == 0
}

test "both charts mark each of a meter's two gaps" {
  tab = open_diary(Diary { day: 2, minute: 400 })
  tab.press("2")
  expect tab.count(css(".gap")) == 4
  expect tab.count(css(".gap[aria-label='Unknown from 11:32 to 11:52']")) == 2
  expect tab.count(css(".gap[aria-label='Unknown from 14:01 to 14:18']")) == 2
  expect lines_of(tab, ".readings").map(line => line.size) == [212, 129, 22]
}

test "the average so far is an average of energy, and rises toward the limit in a gap" {
  tab = open_tab("/")
  totals = running_totals(untouched_day(90), first_orders, :birch)
  line = lines_of(tab, ".running-average")[0]
  expect line.size == 90
  for i, at in line { expect is_at_level(at, totals[i + 1] / F64(i + 1)) }
  expect line[86].y < line[70].y
  level = 10.0 * (totals[90] / 90.0).log10()
  expect tab.texts(css(".so-far")) == ["Average so far, {level.to_fixed(1)} dB"]
}

// Birch House is projected to use just under 150%, which is the top of its chart.
fn is_at_share(at: Point, energy: F64) -> Bool {
  (150.0 - at.y * 150.0 / 200.0).is_near(100.0 * energy / allowance(:birch), 0.06)
}

test "the layers stack up to what's been used, and the projection goes on from there" {
  tab = open_tab("/")
  day = untouched_day(90)
  totals = running_totals(day, first_orders, :birch)
  for at in lines_of(tab, ".layer.tone-unknown")[0][..10] + lines_of(tab, ".projection")[0] {
    expect is_at_share(at, totals[at.x.to_int_clamped()])
  }

  expect lines_of(tab, ".projection")[0].last()?.x == 600.0
  heard = totals[90] - (totals[87] - totals[71])
  expect is_at_share(lines_of(tab, ".layer.tone-street")[0][9], heard)
  two_breakers = day.ledger(:birch).entries.sum(entry => entry.blame[0] + entry.blame[1])
  expect is_at_share(lines_of(tab, ".layer.tone-breaker_2")[0][9], F64(two_breakers))
  expect tab.attribute(css(".allowance-chart .limit-line"), "d") == "M 0 66.7 H 600"
}

test "the projection follows a booked pause" {
  tab = open_tab("/")
  book(tab, :breaker_3, "15:00", "16:05")
  orders = first_orders.with_pause(:breaker_3, Pause { from: 420, until: 485 })
  totals = running_totals(untouched_day(90), orders, :birch)
  line = lines_of(tab, ".projection")[0]
  expect line.size == 52 and line.all(at => is_at_share(at, totals[at.x.to_int_clamped()]))
}

test "a recommended choice brings the projection under the limit's line" {
  tab = open_tab("/")
  tab.click("Apply choice 2")
  expect tab.attribute(css(".allowance-chart .limit-line"), "d") == "M 0 40 H 600"
  expect lines_of(tab, ".projection")[0].all(at => at.y > 40.0)
}

test "a gap's hatching covers just its own minutes" {
  tab = open_tab("/")
  (chart, gap) =
    (tab.bounding_box(css(".meter-chart .plot")), tab.bounding_box(css(".meter-chart .gap")))
  expect ((gap.x - chart.x) * 600.0 / chart.width).is_near(71.0, 0.5)
  expect (gap.width * 600.0 / chart.width).is_near(16.0, 0.5)
}
