// What the page says of a number that it can't take.
import json
import test_tabs { BrowserTab, css }
import ../rules/examples { Example }
import ../rules/notebook { Notebook }
import ./pages { open_page, open_with }

with test_tabs

table Box | label: Str           | low: Int | high: Int | refusal: Str {
  room    | "Room for seedlings" | 1        | 2000      | "For the room, enter a whole number from 1 to 2,000."
  share   | "Seeds that survive" | 10       | 100       | "For the seeds that survive, enter a whole number from 10 to 100."
  count   | "Number tall"        | 0        | 2000      | "For tall, enter a whole number from 0 to 2,000. A larger family can be recorded as two sowings."
}

fn enter(tab: BrowserTab, box: Box, typed: Str) {
  if box == :count { tab.click("Edit the count for Kano × Dwarf 23") }
  tab.type(box.label, typed)
  tab.press("enter")
}

test "a refused number is told its range, where it can be read on a phone, and changes nothing" {
  set_time_limit(120s)
  (box, typed): (Box, Text) = each(
    (:room, "3000"),
    (:room, "0"),
    (:share, "9"),
    (:share, "101"),
    (:share, "80%"),
    (:count, "2100"),
  )

  tab = open_page()
  tab.resize(320, 568)
  enter(tab, box, typed)
  expect tab.texts(css("[role=alert]")) == [box.refusal]
  expect tab.stored(:local, "notebook") is none

  message = tab.bounding_box(css("p[role=alert]"))
  expect message.x >= 0.0 and message.x + message.width <= 320.0
  expect message.y >= 0.0 and message.y + message.height <= 568.0
}

fn saved_number(tab: BrowserTab, box: Box) -> Int {
  book = json.decode<Notebook>(tab.stored(:local, "notebook") else "")
  match box {
    :room => book.goal.room
    :share => book.goal.survival
    :count => book.records.families[0].count(:tall)
  }
}

test "each box takes just the whole numbers in its range, and gives that range for anything else" {
  set_time_limit(120s)
  box = each(Box.all)
  edges = [box.low - 1, box.low, box.high, box.high + 1].map(n => (Text("{n}"), some(n)))
  others: List<(Text, Int?)> = [
    ("1,500", 1500), (" +015 ", 15), ("１５", 15), ("١٥", 15),
    ("15,00", none), ("1 5", none), ("15.5", none), ("15%", none), ("1e1", none), ("many", none),
    ("99999999999999999999", none),
  ]

  (typed, meant) = each(edges + others)
  tab = open_with(Example.trial_plot.notebook())
  before = saved_number(tab, box)
  enter(tab, box, typed)
  if meant is some(number) and box.low <= number <= box.high {
    expect saved_number(tab, box) == number and tab.count(css("[role=alert]")) == 0
  } else {
    expect saved_number(tab, box) == before and tab.texts(css("[role=alert]")) == [box.refusal]
  }
}

test "a refusal stays until she has put the number right, or dismissed it" {
  tab = open_page()
  tab.type(Box.room.label, "")
  tab.click("tall")
  expect tab.is_visible(Box.room.refusal) and tab.value(Box.room.label) == "200"
  if each(true, false) { enter(tab, :room, "0200") } else { tab.click("Dismiss") }
  expect not tab.is_visible(Box.room.refusal)
}

test "a limit can be typed as the message writes it, whatever her browser's language" {
  tab = test_tabs.open_blank_tab()
  tab.set_language("de")
  tab.visit("/")
  enter(tab, :room, "2,000")
  expect saved_number(tab, :room) == 2000
}
