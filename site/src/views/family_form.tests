import test_tabs { BrowserTab, css }
import ../rules/examples { Example }
import ../rules/helpers { add_family, add_named, add_plant, offspring }
import ../rules/notebook { Notebook }
import ../rules/records { Count, Id }
import ../rules/traits { Look, Looks }
import ./notebooks { ash_selfed }
import ./pages {
  open_page, open_to_breed_true, open_with, readings, save_count, store_notebook, stored_notebook,
  verdict,
}

with test_tabs

const own_seedlings_only = "This is only for these parents' own seedlings, and not the generation after. For that, keep the seedling that was selfed, and count its seed as its own family."

test "however the count's form is opened, it says whose seedlings it's for" {
  ways: List<List<Text>> = [
    ["Add a count"],
    ["Record what came up"],
    ["Counted offspring of Kano?"],
    ["More for Pip", "Count its offspring"],
    ["Edit the count for Mopti selfed"],
  ]

  tab = open_page()
  for button in each(ways) { tab.click(button) }
  expect tab.is_visible(own_seedlings_only)
}

test "a plan for two seasons says which season its button records, and how to record the other" {
  tab = open_page()
  tab.click("Kano × Pip")
  pages.settle()
  expect tab.texts(css(".verdict .primary")) == ["Record the first season"]
  expect tab.texts(css(".seasons li"))[1]
    == "The season after. Self each, and raise one seedling from each. To record that season, keep the seedling that was selfed, and count its seed as its own family."
  for button in [
    "Record the first season",
    "Back to the advice",
    "Record what came up",
    "Add a count",
  ] {
    tab.click(button)
    pages.settle()
    if button == "Back to the advice" { continue }
    expect tab.is_visible(own_seedlings_only)
    tab.click("Cancel")
  }
}

test "a count that's empty, isn't a number or is too few for its kept seedlings isn't saved" {
  tab = open_page()
  tab.click("Counted offspring of Kano?")
  save_count(tab, [])
  expect tab.texts(css("dialog .danger")) == ["Enter at least one count."]
  for number in ["-1", "2001", "2.5", "many"] {
    tab.type("Number tall", number)
    save_count(tab, [("short", 1)])
  }

  tab.click("Cancel")
  expect tab.count(css(".family-card")) == 2

  tab.click("Edit the count for Mopti selfed")
  save_count(tab, [("short", 0)])
  expect tab.texts(css("dialog .danger"))
    == ["That would leave more short seedlings kept from the family than were counted in it."]
}

test "a plant and a count with the same parents get a warning, whichever is entered second" {
  set_time_limit(120s)
  tab = open_page()
  pairs: List<(Id, Id?)> = [(1, 1), (1, 2), (2, 1), (1, none), (2, none)]
  is_count_first = each(true, false)
  for first in pairs {
    var book = Notebook()
    for _ in 0..2 { add_plant(edit book, []) }
    if is_count_first {
      add_family(edit book, first.0, first.1, [(:tall, 3)])
    } else {
      add_plant(edit book, [], offspring(first.0, first.1))
    }

    store_notebook(tab, book)
    tab.click(if is_count_first { "Add a plant" } else { "Add a count" })
    if is_count_first { tab.click("From plants in this notebook") }
    for second in pairs {
      tab.type("Mother", "P{second.0}")
      tab.type(
        "Pollen from",
        second.1.map(id => "P{id}{if id == second.0 { " (selfed)" } else { "" }}")
          else "The open field",
      )
      is_same = second == first or (second.1 == first.0 and first.1 == second.0)
      expect tab.count(css(".twice")) == if is_same { 1 } else { 0 }
    }

    tab.click("Cancel")
  }
}

// Only bristles are followed, and she wants a line that's bristled.
fn ada_to_be_tested() -> BrowserTab {
  var book = Notebook()
  book.follow(Looks([:smooth]))
  add_named(edit book, "Ada", [:bristled])
  tab = open_to_breed_true(book)
  expect verdict(tab)[..2] == ["Test whether Ada breeds true", "Raise 13 seedlings"]
  tab.click("Record the test of Ada")
  tab
}

test "a count with one box of a trait left blank is refused, and asks for the other" {
  (smooth, reading) =
    each((0, "bristled, may carry smooth (4.5%)"), (4, "bristled, carries smooth"))
  tab = ada_to_be_tested()
  before = tab.stored(:local, "notebook")
  save_count(tab, [("bristled", 13)])
  expect tab.texts(css("dialog .danger"))
    == ["Enter the number of smooth seedlings too, even if it's 0."]
  expect tab.stored(:local, "notebook") == before

  save_count(tab, [("smooth", smooth)])
  expect readings(tab, "Ada") == [reading]
  expect (verdict(tab)[1] == "The chance that it breeds true for bristled is 95.4%.")
    == (smooth == 0)
}

test "whichever boxes she fills in, just those are saved, and only if they're in pairs" {
  boxes = (each(false, true), each(false, true), each(false, true), each(false, true))
  tab = open_with(ash_selfed(1, 1))
  tab.click("Add a count")
  tab.type("Mother", "Ash")
  filled = [
    (Look.short, boxes.0),
    (Look.tall, boxes.1),
    (Look.bristled, boxes.2),
    (Look.smooth, boxes.3),
  ].filter_map(((look, is_filled)) => if is_filled { look } else { none })

  save_count(tab, filled.map(look => (look.name, 2)))
  saved = stored_notebook(tab).records.families.get(1)
  is_whole = boxes.0 == boxes.1 and boxes.2 == boxes.3 and not filled.is_empty()
  expect saved?.counts.keys() == if is_whole { filled } else { none }
}

// The page wrote this for "One doubtful plant" when it still took a blank as none.
const with_blanks = [
  `{"records":{"genes":{"all":["short","early","smooth"]},"plants":[`,
  `{"id":1,"name":"Kano","looks":{"all":["tall","early","bristled"]},"origin":"unknown","is_available":true}],`,
  `"families":[{"id":2,"parents":{"mother":1,"father":1},"counts":[["tall",3],["early",3],["bristled",3]]}]},`,
  `"goal":{"target":{"all":["short","early","bristled"]},"confidence":95,"room":200},"next_id":3}`,
].join("")

test "a notebook that was saved with blanks opens as before, and an edit asks for those in sight" {
  tab = open_with(Example.doubtful_plant.notebook())
  as_before = tab.screen()
  tab.store(:local, "notebook", with_blanks)
  tab.reload()
  pages.settle()
  expect tab.screen() == as_before and tab.is_visible("start with your own plants")

  tab.store(:local, "notebook", with_blanks.replace(`["short","early","smooth"]`, `["short"]`))
  pages.settle()
  tab.click("Edit the count for Kano selfed")
  save_count(tab, [])
  expect tab.texts(css("dialog .danger"))
    == ["Enter the number of short seedlings too, even if it's 0."]
  save_count(tab, [("short", 1)])
  saved = stored_notebook(tab).records.families[0]
  expect Look.all.map(look => saved.counts.get(look)) == [1, 3, 3, none, 3, none, none, none]
}

test "where the traits' totals differ, the form and the card give them, and it's still saved" {
  (short, tall, said): (Text, Text, List<Text>) = each(
    (
      "0",
      "120",
      [
        "The totals differ: 120 for height, 12 for flowering and 12 for bristles. That's fine if some died between scorings.",
      ],
    ),
    ("0", "12", []),
    ("", "", []),
  )

  tab = open_page()
  tab.click("Counted offspring of Kano?")
  typed = [
    ("short", short),
    ("tall", tall),
    ("early", "12"),
    ("late", "0"),
    ("bristled", "9"),
    ("smooth", "3"),
  ]
  for (look, number) in typed { tab.type("Number {look}", number) }
  expect tab.texts(css("dialog .totals")) == said
  save_count(tab, [])
  expect tab.count(css("[data-family='Kano selfed']")) == 1
  expect tab.texts(css(".family-card .totals")) == said
}

test "the form gives the totals before she has chosen a mother" {
  tab = open_page()
  tab.click("Add a count")
  for (look, number) in [("tall", "3"), ("late", "4")] { tab.type("Number {look}", number) }
  expect tab.has_text(css("dialog .totals"), "3 for height and 4 for flowering")
}
