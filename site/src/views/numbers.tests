// What the page says of a number that it can't take.
import test_tabs { BrowserTab, css }
import ./pages { open_page }

with test_tabs

table Box | label: Str           | low: Int | high: Int | refusal: Str {
  room    | "Room for seedlings" | 1        | 2000      | "For the room, enter a whole number from 1 to 2,000."
  share   | "Seeds that survive" | 10       | 100       | "For the seeds that survive, enter a whole number from 10 to 100."
  count   | "Number tall"        | 0        | 2000      | "For tall, enter a whole number from 0 to 2,000. A larger family can be recorded as two sowings."
}

fn enter(tab: BrowserTab, box: Box, typed: Str) {
  if box == :count { tab.click("Edit the count for Kano × Dwarf 23") }
  tab.type(box.label, typed)
  tab.press("enter")
}

test "a refused number is told its range, where it can be read on a phone, and changes nothing" {
  set_time_limit(120s)
  (box, typed): (Box, Text) = each(
    (:room, "3000"),
    (:room, "0"),
    (:share, "9"),
    (:share, "101"),
    (:share, "80%"),
    (:count, "2100"),
  )

  tab = open_page()
  tab.resize(320, 568)
  enter(tab, box, typed)
  expect tab.texts(css("[role=alert]")) == [box.refusal]
  expect tab.stored(:local, "notebook") is none

  message = tab.bounding_box(css("p[role=alert]"))
  expect message.x >= 0.0 and message.x + message.width <= 320.0
  expect message.y >= 0.0 and message.y + message.height <= 568.0
}
