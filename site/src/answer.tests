import json
import test_tabs { BrowserTab, css }
import ./rules/examples { Example }
import ./rules/helpers { add_family, add_plant }
import ./rules/notebook { Goal, Notebook }
import ./rules/traits { Looks }
import ./views/pages { describe, open_page, verdict }

with test_tabs

test "a small notebook with four genes in doubt takes input while it's worked out" {
  set_time_limit(120s)
  var book = Notebook()
  book.follow(Looks([:short, :early, :smooth, :golden]))
  book.goal = Goal { target: Looks([:short, :early, :bristled, :golden]), room: 300 }
  for _ in 0..6 { add_plant(edit book, []) }
  for id in 1..=5 {
    add_family(edit book, id, id + 1, [(:tall, 30), (:late, 30), (:bristled, 30), (:gray, 30)])
  }

  tab = open_page()
  tab.store(:local, "notebook", json.encode(book))
  tab.click("Add a plant")
  describe(tab, "Meanwhile", [])
  expect not tab.is_visible("Cross P1 × P6")
  expect verdict(tab)[2].contains(" is 44.2%, ") and tab.is_visible("Cross P1 × P6")
  expect tab.value("What do you call it?") == "Meanwhile"
}
