import test_tabs { css, open_tab, role, wait }
import ../reference { projected_level }
import ../rule_helpers { untouched_day }
import ../rules/day { Orders, first_orders }
import ../rules/ground { Neighbor }

with test_tabs

test "the table has each machine's share of the chosen neighbor's noise, and what a pause saves" {
  tab = open_tab("/")
  neighbor = each(Neighbor.alder, Neighbor.birch)
  tab.click(css(".neighbor:nth-child({Int(neighbor) + 1})"))
  expect tab.is_visible("Who has used {neighbor.label}'s allowance")

  day = untouched_day(90)
  entries = day.ledger(neighbor).entries
  for i, machine in Machine.all {
    share = 100.0 * F64(entries.sum(it => it.blame[i])) / F64(entries.sum(it => it.charge))
    paused = first_orders.pressed(machine, 0)
    relief = projected_level(day, first_orders, neighbor) - projected_level(day, paused, neighbor)
    expect tab.texts(css(".share"))[i] == "{share.to_fixed(0)}%"
    expect tab.texts(css(".relief"))[i] == "{relief.to_fixed(1)} dB"
  }
}

test "the street and the unknown minutes have shares of their own" {
  entries = untouched_day(90).ledger(:birch).entries
  whole = F64(entries.sum(it => it.charge)) / 100.0
  unknown = F64(entries[71..87].sum(it => it.charge)) / whole
  street = 100.0 - unknown - F64(entries.sum(it => it.blame.sum())) / whole
  expect open_tab("/").texts(css(".others"))
    == ["Street {street.to_fixed(0)}% · Unknown {unknown.to_fixed(0)}%"]
}

test "a pause costs the rest of a machine's shift" {
  expect open_tab("/").texts(css(".cost"))
    == ["$4,410", "$3,290", "$2,250", "$4,000", "$3,000", "$1,760", "$1,530", "$900"]
}

test "the worn machine is found, and one that hasn't run is taken at its plate" {
  tab = open_tab("/")
  day = untouched_day(90)
  expect day.world.true_power(:drill_3) > 105.0
  expect tab.count(css(".worn")) == 1
  expect tab.texts(css(".power"))[5].starts_with("worn {day.estimate.power(:drill_3).to_fixed(1)}")
  expect tab.texts(css(".power"))[2] == "107.0 ±5.0"
}

test "a switch pauses its own machine, however the table is sorted" {
  tab = open_tab("/")
  tab.click("Costs")
  expect tab.texts(css(".cost"))[0] == "$900"
  tab.click("Drill 2 runs")
  expect tab.is_visible("Restart Drill 2") and tab.texts(css(".own .loss")) == ["$3,000"]
  tab.click("Restart Drill 2")
  expect tab.is_checked("Drill 2 runs")
}

test "a share's bar is as long as its figure says" {
  tab = open_tab("/")
  entries = untouched_day(90).ledger(:birch).entries
  share = 100.0 * F64(entries.sum(it => it.blame[1])) / F64(entries.sum(it => it.charge))
  style = tab.attribute(css(".share.tone-breaker_2"), "style") else ""
  expect style.contains("--share: {share.round_to(1)}%")
}

test "the keyboard can bring up a machine's hours and its plate" {
  (cell, tip) =
    each((".name", "Works 08:00 to 18:00, for $540 an hour"), (".power", "Its plate says 107 dB"))
  tab = open_tab("/")
  tab.focus("Costs")
  for _ in 0..3 {
    if not tab.is_focused(css("tbody tr:first-child {cell}")) { tab.press("tab") }
  }

  wait(1s)
  expect tab.texts(role(:tooltip)) == [tip]
}
