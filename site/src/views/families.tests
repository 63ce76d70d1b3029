import test_tabs { css, wait }
import ../rules/examples { Example }
import ../rules/helpers { add_family, add_plant, offspring }
import ../rules/notebook { Notebook }
import ./notebooks { ash_selfed }
import ./pages { describe, keep, open_page, open_with, readings, save_count, verdict }

with test_tabs

test "a family shows its counts, and what a missing look leaves open" {
  tab = open_page()
  expect tab.texts(css("[data-family='Kano × Dwarf 23'] .tally"))
    == ["0 short : 5 tall", "0 early : 5 late", "3 bristled : 2 smooth"]
  expect tab.texts(css(".absence"))
    == ["No short seedling among 5, but Kano may still carry it (1/17)."]
}

test "the largest family without a short seedling leaves a doubt, and one short seedling ends it" {
  tab = open_page()
  tab.click("Edit the count for Kano × Dwarf 23")
  save_count(tab, [("tall", 2000)])
  wait(1s)
  expect readings(tab, "Kano")[0] == "tall, may carry short (<0.1%)"
  expect tab.texts(css("[data-plant=Kano] code"))[0] == "H?"
  tab.click("Edit the count for Kano × Dwarf 23")
  expect tab.value("Number smooth") == "2"
  save_count(tab, [("short", 1)])
  wait(1s)
  expect readings(tab, "Kano")[0] == "tall, carries short"
  expect tab.count(css(".absence")) == 0
}

test "a season is recorded from the advice, and the kept seedling becomes the next parent" {
  tab = open_page()
  tab.click("Record what came up")
  save_count(tab, [("short", 12), ("tall", 11), ("bristled", 10), ("smooth", 13)])
  keep(tab, "Amber × Pip", "Prize", ["short", "early", "bristled"])
  expect tab.texts(css("[data-plant=Prize] code")) == ["hh", "ff", "Bb"]
  expect verdict(tab)[..2] == ["Self-pollinate Prize", "Raise 3 seedlings"]
}

test "a second sowing is numbered, and adds to the evidence" {
  tab = open_with(Example.doubtful_plant.notebook())
  tab.click("Counted offspring of Kano?")
  save_count(tab, [("short", 0), ("tall", 1)])
  expect tab.texts(css(".family-card h3")) == ["Kano selfed", "Kano selfed (sowing 2)"]
  expect readings(tab, "Kano")[0] == "tall, may carry short (81/209)"
}

test "a removed count leaves its kept seedling, which then mustn't be counted again" {
  tab = open_page()
  tab.click("Remove the count for Kano × Dwarf 23")
  expect tab.texts(css("[data-plant=Amber] .origin")) == ["From Kano × Dwarf 23"]
  expect readings(tab, "Kano")[0] == "tall, may carry short (1/2)"
  tab.click("Add a count")
  tab.type("Mother", "Dwarf 23")
  tab.type("Pollen from", "Kano")
  expect tab.texts(css(".twice")) == ["Don't count Amber, already listed with these parents."]
}

test "an impossible count stops the advice until it's put right" {
  tab = open_page()
  tab.click("Edit the count for Mopti selfed")
  save_count(tab, [("late", 1)])
  expect verdict(tab).is_empty()
  expect tab.texts(css(".suspect")) == ["The count for Mopti selfed", "How Mopti looks"]
  expect tab.texts(css("[data-plant=Pip] code")) == ["hh", "!", "bb"]
  tab.click("The count for Mopti selfed")
  save_count(tab, [("late", 0)])
  expect verdict(tab)[0] == "Cross Amber × Pip"
}

test "a seedling that's kept from a family that was all tall is tall" {
  tab = open_page()
  keep(tab, "Kano × Dwarf 23", "Reed")
  expect readings(tab, "Reed")[0] == "tall, carries short"
  expect readings(tab, "Kano")[0] == "tall, may carry short (1/17)"
}

test "a kept seedling follows its count when that's corrected, but only for a scored trait" {
  tab = open_with(ash_selfed(1, 0))
  keep(tab, "Ash selfed", "Reed")
  expect readings(tab, "Reed")[0] == "short, breeds true"

  tab.click("Edit the count for Ash selfed")
  save_count(tab, [("short", 0), ("tall", 3)])
  expect readings(tab, "Reed") == [
    "tall, may carry short (18/59)",
    "early, breeds true",
    "may be smooth (1/6) or carry it (1/3)",
  ]
  expect readings(tab, "Ash")[0] == "tall, may carry short (27/59)"
}

test "a kept seedling has its share of each look, until the others leave it only one" {
  tab = open_with(ash_selfed(3, 1))
  keep(tab, "Ash selfed", "Reed")
  expect readings(tab, "Reed")[0] == "may be short (3/4) or carry it (1/6)"

  keep(tab, "Ash selfed", "Sedge", ["tall"])
  expect readings(tab, "Reed")[0] == "short, breeds true"
  expect verdict(tab)
    == ["Self-pollinate Reed", "Raise 1 seedling", "The chance that at least one is short is 100%."]
}

test "no more seedlings can be kept than were counted, even with no look noted" {
  tab = open_with(ash_selfed(1, 0))
  for name in ["Reed", "Sedge"] { keep(tab, "Ash selfed", name) }
  expect tab.texts(css("dialog .danger"))
    == ["That would leave more seedlings kept from the family than were counted for height."]
  expect tab.texts(css(".plant-card h3")) == ["Ash", "Reed"]
}

// The page wrote this when it still let two seedlings be kept from a family of one.
const overdrawn_notebook = [
  `{"records":{"genes":{"all":["short","early","smooth"]},"plants":[`,
  `{"id":1,"name":"Ash","looks":{"all":["tall","early","bristled"]},"origin":"unknown","is_available":true},`,
  `{"id":3,"name":"Reed","looks":{"all":[]},"origin":{"kept":2},"is_available":true},`,
  `{"id":4,"name":"Sedge","looks":{"all":[]},"origin":{"kept":2},"is_available":true}],`,
  `"families":[{"id":2,"parents":{"mother":1,"father":1},"counts":[["short",1],["tall",0]]}]},`,
  `"goal":{"target":{"all":["short"]},"confidence":95,"room":200},"next_id":5}`,
].join("")

test "a saved notebook with too many kept opens whole, as a conflict that can be put right" {
  tab = open_page()
  tab.store(:local, "notebook", overdrawn_notebook)
  tab.reload()
  pages.settle()
  expect tab.texts(css(".plant-card h3")) == ["Ash", "Reed", "Sedge"]
  expect tab.texts(css(".tally")) == ["1 short : 0 tall"]
  expect verdict(tab).is_empty()
  expect tab.has_text(
    css(".conflicts"),
    "More seedlings were kept than were counted, from Ash selfed.",
  )
  expect tab.texts(css(".suspect"))
    == ["The count for Ash selfed", "Where Reed came from", "Where Sedge came from"]

  // Other changes are still saved, but not a third seedling.
  tab.click("Edit Reed")
  describe(tab, "Rush", [])
  tab.click("Save")
  keep(tab, "Ash selfed", "Third")
  tab.click("Cancel")
  expect tab.texts(css(".plant-card h3")) == ["Ash", "Rush", "Sedge"]

  tab.click("The count for Ash selfed")
  save_count(tab, [("short", 2)])
  expect readings(tab, "Sedge")[0] == "short, breeds true"
}

test "a look that the count settles is drawn, and is on target, just as a noted one is" {
  tab = open_with(ash_selfed(3, 1))
  keep(tab, "Ash selfed", "Reed")

  // Ash is early, which is the hidden look, so Reed has to be too.
  expect tab.attribute(css("[data-plant=Reed] .plant"), "data-looks") == "early"
  expect not pages.remarks(tab).has("Reed already looks like your target.")

  keep(tab, "Ash selfed", "Sedge", ["tall"])
  for drawing in ["[data-plant=Reed]", ".scene figure:first-child", ".member.paired"] {
    expect tab.attribute(css("{drawing} .plant"), "data-looks") == "short early"
  }

  expect pages.remarks(tab).has("Reed already looks like your target.")
}

test "stray pollen is traced to its family, even once a seedling has been kept from it" {
  var book = Notebook()
  dwarf = add_plant(edit book, [:short], :pure_line)
  add_family(edit book, dwarf, dwarf, [(:short, 20)])
  add_plant(edit book, [:tall], :kept(add_family(edit book, dwarf, dwarf, [
    (:short, 9), (:tall, 1),
  ])))
  tab = open_with(book)
  expect tab.texts(css(".suspect")) == ["The count for P1 selfed (sowing 2)"]

  tab.click("The count for P1 selfed (sowing 2)")
  tab.type("Pollen from", "The open field")
  tab.click("Save")
  expect readings(tab, "P2")[0] == "tall, carries short"
}

test "two seasons that are recorded as the plan says don't make Kano a certain carrier" {
  tab = open_page()
  tab.click("Kano × Pip")
  pages.settle()
  tab.click("Record the first season")
  save_count(tab, [("early", 30), ("late", 0)])
  keep(tab, "Kano × Pip", "Selfed", ["tall"])
  tab.click("More for Selfed")
  tab.click("Count its offspring")
  save_count(tab, [("short", 7), ("tall", 23)])

  // Its short came from Pip. That it's tall halves the odds of 1 to 16 that Kano has one to give.
  expect readings(tab, "Selfed")[0] == "tall, carries short"
  expect readings(tab, "Kano")[0] == "tall, may carry short (1/33)"
}

test "a total may be over 2,000, and one for a trait that isn't followed is left out" {
  tab = open_page()
  tab.click("Record what came up")
  others = ["early", "late", "bristled", "smooth"].map(look => (look, 10))
  save_count(tab, [("short", 1500), ("tall", 1500)] + others)
  expect tab.texts(css(".family-card .totals")) == [
    "The totals differ: 3,000 for height, 20 for flowering and 20 for bristles. That's fine if some died between scorings.",
  ]
  pages.toggle_trait(tab, "Height")
  expect tab.count(css(".totals")) == 0
}
