import test_tabs { BrowserTab, css, wait }
import ../rules/examples { Example }
import ../rules/helpers { add_family, add_named, add_plant, offspring }
import ../rules/notebook { Notebook, unsaved }
import ../rules/records { Count, Id, Plant }
import ../rules/traits { Look, Looks }
import ./pages {
  describe, keep, open_page, open_to_breed_true, open_with, readings, save_count, store_notebook,
  stored_notebook, verdict,
}

with test_tabs

test "a family shows its counts, and what a missing look leaves open" {
  tab = open_page()
  expect tab.texts(css("[data-family='Kano × Dwarf 23'] .tally"))
    == ["0 short : 5 tall", "0 early : 5 late", "3 bristled : 2 smooth"]
  expect tab.texts(css(".absence"))
    == ["No short seedling among 5, but Kano may still carry it (1/17)."]
}

test "the largest family without a short seedling leaves a doubt, and one short seedling ends it" {
  tab = open_page()
  tab.click("Edit the count for Kano × Dwarf 23")
  save_count(tab, [("tall", 2000)])
  wait(1s)
  expect readings(tab, "Kano")[0] == "tall, may carry short (<0.1%)"
  expect tab.texts(css("[data-plant=Kano] code"))[0] == "H?"
  tab.click("Edit the count for Kano × Dwarf 23")
  expect tab.value("Number smooth") == "2"
  save_count(tab, [("short", 1)])
  wait(1s)
  expect readings(tab, "Kano")[0] == "tall, carries short"
  expect tab.count(css(".absence")) == 0
}

test "a season is recorded from the advice, and the kept seedling becomes the next parent" {
  tab = open_page()
  tab.click("Record what came up")
  save_count(tab, [("short", 12), ("tall", 11), ("bristled", 10), ("smooth", 13)])
  keep(tab, "Amber × Pip", "Prize", ["short", "early", "bristled"])
  expect tab.texts(css("[data-plant=Prize] code")) == ["hh", "ff", "Bb"]
  expect verdict(tab)[..2] == ["Self-pollinate Prize", "Raise 3 seedlings"]
}

test "a count that's empty, isn't a number or is too few for its kept seedlings isn't saved" {
  tab = open_page()
  tab.click("Counted offspring of Kano?")
  save_count(tab, [])
  expect tab.texts(css("dialog .danger")) == ["Enter at least one count."]
  for number in ["-1", "2001", "2.5", "many"] {
    tab.type("Number tall", number)
    save_count(tab, [("short", 1)])
  }

  tab.click("Cancel")
  expect tab.count(css(".family-card")) == 2

  tab.click("Edit the count for Mopti selfed")
  save_count(tab, [("short", 0)])
  expect tab.texts(css("dialog .danger"))
    == ["That would leave more short seedlings kept from the family than were counted in it."]
}

test "a second sowing is numbered, and adds to the evidence" {
  tab = open_with(Example.doubtful_plant.notebook())
  tab.click("Counted offspring of Kano?")
  save_count(tab, [("short", 0), ("tall", 1)])
  expect tab.texts(css(".family-card h3")) == ["Kano selfed", "Kano selfed (sowing 2)"]
  expect readings(tab, "Kano")[0] == "tall, may carry short (81/209)"
}

test "a removed count leaves its kept seedling, which then mustn't be counted again" {
  tab = open_page()
  tab.click("Remove the count for Kano × Dwarf 23")
  expect tab.texts(css("[data-plant=Amber] .origin")) == ["From Kano × Dwarf 23"]
  expect readings(tab, "Kano")[0] == "tall, may carry short (1/2)"
  tab.click("Add a count")
  tab.type("Mother", "Dwarf 23")
  tab.type("Pollen from", "Kano")
  expect tab.texts(css(".twice")) == ["Don't count Amber, already listed with these parents."]
}

test "an impossible count stops the advice until it's put right" {
  tab = open_page()
  tab.click("Edit the count for Mopti selfed")
  save_count(tab, [("late", 1)])
  expect verdict(tab).is_empty()
  expect tab.texts(css(".suspect")) == ["The count for Mopti selfed", "How Mopti looks"]
  expect tab.texts(css("[data-plant=Pip] code")) == ["hh", "!", "bb"]
  tab.click("The count for Mopti selfed")
  save_count(tab, [("late", 0)])
  expect verdict(tab)[0] == "Cross Amber × Pip"
}

// The target is short alone, and Ash's selfed family is scored only for height.
fn ash_selfed(short: Count, tall: Count) -> Notebook {
  var book = Notebook()
  book.goal.target = Looks([:short])
  ash = book.save_plant(Plant {
    id: unsaved,
    name: "Ash",
    looks: Looks([:tall, :early, :bristled]),
  })

  add_family(edit book, ash, ash, [(:short, short), (:tall, tall)])
  book
}

test "a seedling that's kept from a family that was all tall is tall" {
  tab = open_page()
  keep(tab, "Kano × Dwarf 23", "Reed")
  expect readings(tab, "Reed")[0] == "tall, carries short"
  expect readings(tab, "Kano")[0] == "tall, may carry short (1/17)"
}

test "a kept seedling follows its count when that's corrected, but only for a scored trait" {
  tab = open_with(ash_selfed(1, 0))
  keep(tab, "Ash selfed", "Reed")
  expect readings(tab, "Reed")[0] == "short, breeds true"

  tab.click("Edit the count for Ash selfed")
  save_count(tab, [("short", 0), ("tall", 3)])
  expect readings(tab, "Reed") == [
    "tall, may carry short (18/59)",
    "early, breeds true",
    "may be smooth (1/6) or carry it (1/3)",
  ]
  expect readings(tab, "Ash")[0] == "tall, may carry short (27/59)"
}

test "a kept seedling has its share of each look, until the others leave it only one" {
  tab = open_with(ash_selfed(3, 1))
  keep(tab, "Ash selfed", "Reed")
  expect readings(tab, "Reed")[0] == "may be short (3/4) or carry it (1/6)"

  keep(tab, "Ash selfed", "Sedge", ["tall"])
  expect readings(tab, "Reed")[0] == "short, breeds true"
  expect verdict(tab)
    == ["Self-pollinate Reed", "Raise 1 seedling", "The chance that at least one is short is 100%."]
}

test "no more seedlings can be kept than were counted, even with no look noted" {
  tab = open_with(ash_selfed(1, 0))
  for name in ["Reed", "Sedge"] { keep(tab, "Ash selfed", name) }
  expect tab.texts(css("dialog .danger"))
    == ["That would leave more seedlings kept from the family than were counted for height."]
  expect tab.texts(css(".plant-card h3")) == ["Ash", "Reed"]
}

// The page wrote this when it still let two seedlings be kept from a family of one.
const overdrawn_notebook = [
  `{"records":{"genes":{"all":["short","early","smooth"]},"plants":[`,
  `{"id":1,"name":"Ash","looks":{"all":["tall","early","bristled"]},"origin":"unknown","is_available":true},`,
  `{"id":3,"name":"Reed","looks":{"all":[]},"origin":{"kept":2},"is_available":true},`,
  `{"id":4,"name":"Sedge","looks":{"all":[]},"origin":{"kept":2},"is_available":true}],`,
  `"families":[{"id":2,"parents":{"mother":1,"father":1},"counts":[["short",1],["tall",0]]}]},`,
  `"goal":{"target":{"all":["short"]},"confidence":95,"room":200},"next_id":5}`,
].join("")

test "a saved notebook with too many kept opens whole, as a conflict that can be put right" {
  tab = open_page()
  tab.store(:local, "notebook", overdrawn_notebook)
  tab.reload()
  pages.settle()
  expect tab.texts(css(".plant-card h3")) == ["Ash", "Reed", "Sedge"]
  expect tab.texts(css(".tally")) == ["1 short : 0 tall"]
  expect verdict(tab).is_empty()
  expect tab.has_text(
    css(".conflicts"),
    "More seedlings were kept than were counted, from Ash selfed.",
  )
  expect tab.texts(css(".suspect"))
    == ["The count for Ash selfed", "Where Reed came from", "Where Sedge came from"]

  // Other changes are still saved, but not a third seedling.
  tab.click("Edit Reed")
  describe(tab, "Rush", [])
  tab.click("Save")
  keep(tab, "Ash selfed", "Third")
  tab.click("Cancel")
  expect tab.texts(css(".plant-card h3")) == ["Ash", "Rush", "Sedge"]

  tab.click("The count for Ash selfed")
  save_count(tab, [("short", 2)])
  expect readings(tab, "Sedge")[0] == "short, breeds true"
}

test "a look that the count settles is drawn, and is on target, just as a noted one is" {
  tab = open_with(ash_selfed(3, 1))
  keep(tab, "Ash selfed", "Reed")

  // Ash is early, which is the hidden look, so Reed has to be too.
  expect tab.attribute(css("[data-plant=Reed] .plant"), "data-looks") == "early"
  expect not pages.remarks(tab).has("Reed already looks like your target.")

  keep(tab, "Ash selfed", "Sedge", ["tall"])
  for drawing in ["[data-plant=Reed]", ".scene figure:first-child", ".member.paired"] {
    expect tab.attribute(css("{drawing} .plant"), "data-looks") == "short early"
  }

  expect pages.remarks(tab).has("Reed already looks like your target.")
}

test "stray pollen is traced to its family, even once a seedling has been kept from it" {
  var book = Notebook()
  dwarf = add_plant(edit book, [:short], :pure_line)
  add_family(edit book, dwarf, dwarf, [(:short, 20)])
  add_plant(edit book, [:tall], :kept(add_family(edit book, dwarf, dwarf, [
    (:short, 9), (:tall, 1),
  ])))
  tab = open_with(book)
  expect tab.texts(css(".suspect")) == ["The count for P1 selfed (sowing 2)"]

  tab.click("The count for P1 selfed (sowing 2)")
  tab.type("Pollen from", "The open field")
  tab.click("Save")
  expect readings(tab, "P2")[0] == "tall, carries short"
}

test "a plant and a count with the same parents get a warning, whichever is entered second" {
  set_time_limit(120s)
  tab = open_page()
  pairs: List<(Id, Id?)> = [(1, 1), (1, 2), (2, 1), (1, none), (2, none)]
  is_count_first = each(true, false)
  for first in pairs {
    var book = Notebook()
    for _ in 0..2 { add_plant(edit book, []) }
    if is_count_first {
      add_family(edit book, first.0, first.1, [(:tall, 3)])
    } else {
      add_plant(edit book, [], offspring(first.0, first.1))
    }

    store_notebook(tab, book)
    tab.click(if is_count_first { "Add a plant" } else { "Add a count" })
    if is_count_first { tab.click("From plants in this notebook") }
    for second in pairs {
      tab.type("Mother", "P{second.0}")
      tab.type(
        "Pollen from",
        second.1.map(id => "P{id}{if id == second.0 { " (selfed)" } else { "" }}")
          else "The open field",
      )
      is_same = second == first or (second.1 == first.0 and first.1 == second.0)
      expect tab.count(css(".twice")) == if is_same { 1 } else { 0 }
    }

    tab.click("Cancel")
  }
}

test "two seasons that are recorded as the plan says don't make Kano a certain carrier" {
  tab = open_page()
  tab.click("Kano × Pip")
  pages.settle()
  tab.click("Record the first season")
  save_count(tab, [("early", 30), ("late", 0)])
  keep(tab, "Kano × Pip", "Selfed", ["tall"])
  tab.click("More for Selfed")
  tab.click("Count its offspring")
  save_count(tab, [("short", 7), ("tall", 23)])

  // Its short came from Pip. That it's tall halves the odds of 1 to 16 that Kano has one to give.
  expect readings(tab, "Selfed")[0] == "tall, carries short"
  expect readings(tab, "Kano")[0] == "tall, may carry short (1/33)"
}

// Only bristles are followed, and she wants a line that's bristled.
fn ada_to_be_tested() -> BrowserTab {
  var book = Notebook()
  book.follow(Looks([:smooth]))
  add_named(edit book, "Ada", [:bristled])
  tab = open_to_breed_true(book)
  expect verdict(tab)[..2] == ["Test whether Ada breeds true", "Raise 13 seedlings"]
  tab.click("Record the test of Ada")
  tab
}

test "a count with one box of a trait left blank is refused, and asks for the other" {
  (smooth, reading) =
    each((0, "bristled, may carry smooth (4.5%)"), (4, "bristled, carries smooth"))
  tab = ada_to_be_tested()
  before = tab.stored(:local, "notebook")
  save_count(tab, [("bristled", 13)])
  expect tab.texts(css("dialog .danger"))
    == ["Enter the number of smooth seedlings too, even if it's 0."]
  expect tab.stored(:local, "notebook") == before

  save_count(tab, [("smooth", smooth)])
  expect readings(tab, "Ada") == [reading]
  expect (verdict(tab)[1] == "The chance that it breeds true for bristled is 95.4%.")
    == (smooth == 0)
}

test "where the traits' totals differ, the form and the card give them, and it's still saved" {
  (short, tall, said): (Text, Text, List<Text>) = each(
    (
      "0",
      "120",
      [
        "The totals differ: 120 for height, 12 for flowering and 12 for bristles. That's fine if some died between scorings.",
      ],
    ),
    ("0", "12", []),
    ("", "", []),
  )

  tab = open_page()
  tab.click("Counted offspring of Kano?")
  typed = [
    ("short", short),
    ("tall", tall),
    ("early", "12"),
    ("late", "0"),
    ("bristled", "9"),
    ("smooth", "3"),
  ]
  for (look, number) in typed { tab.type("Number {look}", number) }
  expect tab.texts(css("dialog .totals")) == said
  save_count(tab, [])
  expect tab.count(css("[data-family='Kano selfed']")) == 1
  expect tab.texts(css(".family-card .totals")) == said
}

test "the form gives the totals before she has chosen a mother" {
  tab = open_page()
  tab.click("Add a count")
  for (look, number) in [("tall", "3"), ("late", "4")] { tab.type("Number {look}", number) }
  expect tab.has_text(css("dialog .totals"), "3 for height and 4 for flowering")
}

test "a total may be over 2,000, and one for a trait that isn't followed is left out" {
  tab = open_page()
  tab.click("Record what came up")
  others = ["early", "late", "bristled", "smooth"].map(look => (look, 10))
  save_count(tab, [("short", 1500), ("tall", 1500)] + others)
  expect tab.texts(css(".family-card .totals")) == [
    "The totals differ: 3,000 for height, 20 for flowering and 20 for bristles. That's fine if some died between scorings.",
  ]
  pages.toggle_trait(tab, "Height")
  expect tab.count(css(".totals")) == 0
}

// The page wrote this for "One doubtful plant" when it still took a blank as none.
const with_blanks = [
  `{"records":{"genes":{"all":["short","early","smooth"]},"plants":[`,
  `{"id":1,"name":"Kano","looks":{"all":["tall","early","bristled"]},"origin":"unknown","is_available":true}],`,
  `"families":[{"id":2,"parents":{"mother":1,"father":1},"counts":[["tall",3],["early",3],["bristled",3]]}]},`,
  `"goal":{"target":{"all":["short","early","bristled"]},"confidence":95,"room":200},"next_id":3}`,
].join("")

test "a notebook that was saved with blanks opens as before, and an edit asks for those in sight" {
  tab = open_with(Example.doubtful_plant.notebook())
  as_before = tab.screen()
  tab.store(:local, "notebook", with_blanks)
  tab.reload()
  pages.settle()
  expect tab.screen() == as_before and tab.is_visible("start with your own plants")

  tab.store(:local, "notebook", with_blanks.replace(`["short","early","smooth"]`, `["short"]`))
  pages.settle()
  tab.click("Edit the count for Kano selfed")
  save_count(tab, [])
  expect tab.texts(css("dialog .danger"))
    == ["Enter the number of short seedlings too, even if it's 0."]
  save_count(tab, [("short", 1)])
  saved = stored_notebook(tab).records.families[0]
  expect Look.all.map(look => saved.counts.get(look)) == [1, 3, 3, none, 3, none, none, none]
}

test "whichever boxes she fills in, just those are saved, and only if they're in pairs" {
  boxes = (each(false, true), each(false, true), each(false, true), each(false, true))
  tab = open_with(ash_selfed(1, 1))
  tab.click("Add a count")
  tab.type("Mother", "Ash")
  filled = [
    (Look.short, boxes.0),
    (Look.tall, boxes.1),
    (Look.bristled, boxes.2),
    (Look.smooth, boxes.3),
  ].filter_map(((look, is_filled)) => if is_filled { look } else { none })

  save_count(tab, filled.map(look => (look.name, 2)))
  saved = stored_notebook(tab).records.families.get(1)
  is_whole = boxes.0 == boxes.1 and boxes.2 == boxes.3 and not filled.is_empty()
  expect saved?.counts.keys() == if is_whole { filled } else { none }
}
