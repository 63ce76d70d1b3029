// What the page says of a number that it can't take.
import test_tabs { BrowserTab, css }
import ../rules/examples { Example }
import ./pages { open_page, open_with, stored_notebook }

with test_tabs

table Box | label: Str           | low: Int | high: Int | refusal: Str {
  room    | "Room for seedlings" | 1        | 2000      | "For the room, enter a whole number from 1 to 2,000."
  share   | "Seeds that survive" | 10       | 100       | "For the seeds that survive, enter a whole number from 10 to 100."
  count   | "Number tall"        | 0        | 2000      | "For tall, enter a whole number from 0 to 2,000. A larger family can be recorded as two sowings."
}

const message = css(".toast, dialog .danger")

// A toast's text ends with its button.
fn refusals(tab: BrowserTab) -> List<Text> { tab.texts(message).map(it => it.replace(" ×", "")) }

fn enter(tab: BrowserTab, box: Box, typed: Str) {
  if box == :count { tab.click("Edit the count for Kano × Dwarf 23") }
  tab.type(box.label, typed)
  tab.press("enter")
}

test "a refused number is told its range, where it can be read on a phone, and changes nothing" {
  set_time_limit(120s)
  (box, typed): (Box, Text) = each(
    (:room, "3000"),
    (:room, "0"),
    (:share, "9"),
    (:share, "101"),
    (:share, "80%"),
    (:count, "2100"),
  )

  tab = open_page()
  tab.resize(320, 568)
  enter(tab, box, typed)
  expect refusals(tab) == [box.refusal]
  expect tab.stored(:local, "notebook") is none

  test_tabs.wait(1s)
  place = tab.bounding_box(message)
  expect place.x >= 0.0 and place.x + place.width <= 320.0
  expect place.y >= 0.0 and place.y + place.height <= 568.0
}

fn saved_number(tab: BrowserTab, box: Box) -> Int {
  book = stored_notebook(tab)
  match box {
    :room => book.goal.room
    :share => book.goal.survival
    :count => book.records.families[0].count(:tall)
  }
}

test "each box takes just the whole numbers in its range, and gives that range for anything else" {
  set_time_limit(120s)
  box = each(Box.all)
  edges = [box.low - 1, box.low, box.high, box.high + 1].map(n => (Text("{n}"), some(n)))
  others: List<(Text, Int?)> = [
    ("1,500", 1500), (" +015 ", 15), ("１５", 15), ("١٥", 15),
    ("15,00", none), ("1 5", none), ("15.5", none), ("15%", none), ("1e1", none), ("many", none),
    ("99999999999999999999", none),
  ]

  (typed, meant) = each(edges + others)
  tab = open_with(Example.trial_plot.notebook())
  before = saved_number(tab, box)
  enter(tab, box, typed)
  if meant is some(number) and box.low <= number <= box.high {
    expect saved_number(tab, box) == number and tab.count(message) == 0
  } else {
    expect saved_number(tab, box) == before and refusals(tab) == [box.refusal]
  }
}

test "a number that's refused as she clicks elsewhere doesn't make the click miss" {
  tab = open_page()
  before = tab.bounding_box("Record what came up")
  tab.type(Box.room.label, "")
  tab.click("Record what came up")
  expect tab.count(css("dialog")) == 1 and tab.bounding_box(css(".verdict .primary")) == before
  expect refusals(tab) == [Box.room.refusal] and tab.value(Box.room.label) == "200"
}

test "a limit can be typed as the message writes it, whatever her browser's language" {
  tab = test_tabs.open_blank_tab()
  tab.set_language("de")
  tab.visit("/")
  enter(tab, :room, "2,000")
  expect saved_number(tab, :room) == 2000
}
