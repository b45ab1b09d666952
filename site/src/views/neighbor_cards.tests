import test_tabs { BrowserTab, css, open_tab }
import ../reference { allowance, projected_level, running_totals }
import ../rule_helpers { only, untouched_day }
import ../rules/day { Orders, first_orders }
import ../rules/machines { no_machines }

with test_tabs

test "the cards show each projected average, what's left, and when it runs out" {
  tab = open_tab("/")
  day = untouched_day(90)
  for i, neighbor in Neighbor.all {
    totals = running_totals(day, first_orders, neighbor)
    left = (100.0 - 100.0 * totals[90] / allowance(neighbor)).floor().to_fixed(0)
    runs_out = totals.find_where(total => total > allowance(neighbor)) else panic("it lasts")
    expect tab.texts(css(".average"))[i] == projected_level(day, first_orders, neighbor).to_fixed(1)
    expect tab.texts(css(".neighbor .left"))[i] == "{left}% left"
    expect tab.texts(css(".verdict"))[i] == "Runs out at {time_text(runs_out)}"
  }

  expect tab.texts(css(".limit")) == ["limit 70 dB", "limit 69 dB", "limit 72 dB", "limit 70 dB"]
}

test "pausing a machine and moving a screen change the projections at once" {
  tab = open_tab("/")
  tab.click("Pause Breaker 1")
  for _ in 0..3 { tab.press_in("Screen C", "shift+up") }
  var orders = first_orders.pressed(:breaker_1, 90)
  orders.layout[2].y = 61
  levels = Neighbor.all.map(neighbor => projected_level(untouched_day(90), orders, neighbor))
  expect tab.texts(css(".average")) == levels.map(level => level.to_fixed(1))
  expect tab.texts(css(".verdict"))[0] == "Lasts until 18:00"
  over = Neighbor.all.filter(it => levels[Int(it)] > it.limit).map(it => "{it.label}")
  expect tab.texts(css(".neighbor.over strong")) == over
  expect tab.texts(css(".building.over .name")) == over
  expect tab.count(css(".to-come.tone-breaker_1")) == 0
  expect tab.count(css(".to-come.tone-breaker_2")) == 4
}

fn bar_width(tab: BrowserTab, part: Str) -> F64 {
  tab.bounding_box(css(".neighbor:last-child {part}")).width
    / tab.bounding_box(css(".neighbor:last-child .bar")).width
}

test "a bar is drawn to scale, and has the unknown minutes in it" {
  tab = open_tab("/")
  day = untouched_day(90)
  totals = running_totals(day, first_orders, :birch)
  breaker = day.ledger(:birch).entries.sum(entry => entry.blame[1])
  expect bar_width(tab, ".tone-breaker_2:not(.to-come)").is_near(F64(breaker) / totals[600], 0.002)

  // Birch House's meter was out from 09:11 to 09:27.
  expect bar_width(tab, ".tone-unknown").is_near((totals[87] - totals[71]) / totals[600], 0.002)
  expect tab.texts(css(".neighbor .unknown")) == ["16 min unknown"]
}

test "a bar's parts are each source's energy, with the limit's mark at the allowance" {
  tab = open_tab("/")
  day = untouched_day(90)
  whole = running_totals(day, first_orders, :birch)[600]
  entries = day.ledger(:birch).entries
  heard = entries.filter(entry => entry.reading != :unknown)
  street = F64(heard.sum(entry => entry.charge - entry.blame.sum()))
  expect bar_width(tab, ".tone-street:not(.to-come)").is_near(street / whole, 0.002)

  // What's to come from a source is what the projection would lose without it.
  silent = running_totals(day, only(no_machines), :birch)
  expect bar_width(tab, ".tone-street.to-come").is_near((silent[600] - silent[90]) / whole, 0.002)
  for machine in Machine.all {
    paused = first_orders.pressed(machine, 0)
    to_come = whole - running_totals(day, paused, :birch)[600]
    expect bar_width(tab, ".tone-{machine.name}.to-come").is_near(to_come / whole, 0.002)
  }

  style = tab.attribute(css(".neighbor:last-child .bar"), "style") else ""
  expect style.contains("--limit: {(100.0 * allowance(:birch) / whole).round_to(2)}%")
}

test "a meter that's out says so on the map, and its neighbor's allowance still goes down" {
  set_time_limit(120s)
  tab = open_tab("/")
  for _ in 0..4 { tab.click("+30 min") }

  // Alder Court's meter is out from 11:22.
  day = untouched_day(210)
  expect tab.texts(css(".building .now"))
    == ["unknown"] + day.ledgers[1..].map(
      ledger => "{(10.0 * F64(ledger.entries[209].charge).log10()).to_fixed(0)} dB now"
    )
  expect tab.texts(css(".building.meter-out .name")) == ["Alder Court"]
  expect tab.texts(css(".neighbor .unknown")) == ["8 min unknown", "16 min unknown"]
  expect day.ledger(:alder).used - untouched_day(202).ledger(:alder).used >= 8 * 10_000_000
}
