import json
import test_tabs { BrowserTab, css, wait }
import ./answer { Patience }
import ./rules/examples { Example }
import ./rules/helpers { add_family, add_plant, make_unavailable, offspring }
import ./rules/notebook { Notebook, unsaved }
import ./rules/records { Family, Plant }
import ./rules/traits { Look, Looks }
import ./views/pages { open_file, open_page, open_with, readings, store_notebook, verdict }

with test_tabs

test "the season in README.md runs as it's shown" {
  tab = open_page()
  tab.click("start with your own plants")
  pages.settle()
  tab.click("Add your first plant")
  pages.describe(tab, "Kano", ["tall", "early", "bristled"])
  tab.click("Save")
  expect readings(tab, "Kano")[0] == "tall, may carry short (2/3)"

  tab.click("Add a plant")
  pages.describe(tab, "Pip", ["short", "early", "smooth"])
  tab.click("Save")
  expect verdict(tab)[..2] == ["Cross Kano × Pip", "Raise 17 seedlings in each of two seasons"]

  // Half of the cross are short and half are bristled, and 1 - (3/4)^11 is 0.9578.
  tab.click(css("[data-plant=Kano] button", text: "Counted offspring?"))
  pages.save_count(tab, [("short", 2), ("tall", 6), ("bristled", 6), ("smooth", 2)])
  expect readings(tab, "Kano")[0] == "tall, carries short"
  expect verdict(tab) == [
    "Cross Kano × Pip",
    "Raise 11 seedlings",
    "The chance that at least one is short, early and bristled is 95.7%.",
  ]

  tab.click("Record what came up")
  pages.save_count(tab, [("short", 5), ("tall", 6), ("bristled", 6), ("smooth", 5)])
  pages.keep(tab, "Kano × Pip", "Star", ["short", "early", "bristled"])
  expect verdict(tab) == [
    "Self-pollinate Star",
    "Raise 3 seedlings",
    "The chance that at least one is short, early and bristled is 98.4%.",
  ]
  expect pages.remarks(tab).has("Star already looks like your target.")
}

// To this, every answer is slow, since a test's worker takes 10 ms.
data Impatient {}

Impatient is Patience {
  fn limit(self) -> Duration { 1ms }
}

fn is_working(tab: BrowserTab) -> Bool {
  wait(2ms)
  tab.count(css(".stale .working")) == 1
}

// Eighteen hybrids of two pure lines. The first has a selfed family of 500.
fn full_notebook() -> Notebook {
  var book = Notebook()
  dwarf = add_plant(edit book, [:short, :early, :smooth], :pure_line)
  giant = add_plant(edit book, [:tall, :late, :bristled], :pure_line)
  for _ in 0..18 { add_plant(edit book, [], offspring(dwarf, giant)) }
  add_family(edit book, 3, 3, [(:tall, 380), (:short, 120)])
  book
}

test "a full notebook is worked out in the background, and says so meanwhile"
    with Patience = Impatient {} {
  set_time_limit(120s)
  tab = open_with(full_notebook())
  wait(1s)
  expect verdict(tab)[..2] == ["Cross P1 × P3", "Raise 23 seedlings"]
  expect readings(tab, "P20")[0] == "tall, carries short"

  // Until the new answer comes, the old one is shown whole, with the confidence that it was for.
  tab.type("Confidence", "50")
  tab.type("Confidence", "99")
  expect is_working(tab)
  expect tab.texts(css(".remarks li"))[0] == "That's the fewest that reach 95%. With 22 it's 94.7%."
  wait(1s)
  expect tab.count(css(".working")) == 0
  expect verdict(tab)[1] == "Raise 35 seedlings"

  tab.click("Add a plant")
  pages.describe(tab, "One more", [])
  tab.click("Save")
  expect tab.texts(css("dialog .danger"))
    == ["The notebook holds 20 plants. Remove one to make room."]
}

test "random use breaks nothing" {
  set_time_limit(120s)
  open_page().run_random_steps(150)
}

test "the page fits a phone, even with long names" {
  var book = Notebook()
  for name in ["W".repeat(24), "A long name of many word"] {
    book.save_plant(Plant { id: unsaved, name, looks: Looks([:tall, :early, :bristled]) })
  }

  add_plant(edit book, [], offspring(1, 2))
  add_family(edit book, 1, 2, [(:tall, 30), (:short, 9)])
  tab = open_with(book)
  tab.resize(360, 800)
  for title in ["Offspring odds", "Why this many", "Try a sowing"] {
    tab.click(title)
    expect not tab.overflows_horizontally(css("html"))
  }
}

test "no button or tab is cut off on a phone" {
  set_time_limit(120s)

  // It has a first step, a plant with a long name to look at, and a save that can't be read.
  var book = Notebook()
  book.goal.room = 10
  plant = book.save_plant(Plant { id: unsaved, name: "W".repeat(24), looks: Looks([:smooth]) })
  add_family(edit book, plant, plant, [(:short, 6), (:early, 6)])
  tab = open_with(each(book, Example.trial_plot.notebook()))
  tab.store(:local, "notebook.unread", "damaged")
  for width in [320, 360, 390] {
    tab.resize(width, 800)
    expect not tab.overflows_horizontally(css("html, [role=tablist], button"))
    for box in tab.bounding_boxes(css("button")) {
      expect box.x >= 0.0 and box.x + box.width <= F64(width)
    }
  }
}

// Each of these waits for an answer about Kano, the first family or the genes.
type Asking = plant | parent | family | genes | removal

fn ask(tab: BrowserTab, asking: Asking) {
  match asking {
    :plant => tab.click("Edit Kano")
    :parent => {
      tab.click("Know a parent of Kano?")
      pages.describe(tab, "Mother", [])
    }
    :family => tab.click("Edit the count for Kano × Dwarf 23")
    :genes => tab.click("Genes")
    :removal => {
      tab.click("More for Kano")
      tab.click("Remove")
    }
  }
}

fn agree(tab: BrowserTab) {
  button = css("dialog button:last-child:not([aria-pressed])")
  if not tab.is_disabled(button) { tab.click(button) }
}

test "no form or question changes an entry that another tab has changed since it opened" {
  asking = each(Asking.all)
  var book = Example.trial_plot.notebook()
  tab = open_with(book)
  ask(tab, asking)
  (kano, family) = (book.records.plants[0], book.records.families[0])
  match asking {
    :plant | :parent | :removal => book.save_plant(Plant { ..kano, name: "Zinder" })
    :family =>
      book.save_family(Family { ..family, counts: Map.of([Look.short, :tall], it => (it, 50)) })
    :genes => book.follow(Looks([:gray]))
  }

  store_notebook(tab, book)
  agree(tab)
  expect tab.stored(:local, "notebook") == json.encode(book)
  expect tab.screen().contains("changed since")
}

test "a form or a question still goes through after another tab has changed something else" {
  asking = each(Asking.all)
  var book = Example.trial_plot.notebook()
  tab = open_with(book)
  ask(tab, asking)
  book.save_plant(Plant { ..book.records.plants[2], name: "Zinder" })
  store_notebook(tab, book)
  agree(tab)
  pages.settle()
  expect tab.count(css("dialog")) == 0 and not tab.screen().contains("changed since")
  expect tab.texts(css(".plant-card h3")).has("Zinder")
}

test "while an opened notebook is worked out, its plants don't get the last one's genes"
    with Patience = Impatient {} {
  var book = Notebook()
  for _ in 0..7 { add_plant(edit book, [:short, :late, :smooth], :pure_line) }
  tab = open_page()
  open_file(tab, json.encode(book))
  expect is_working(tab)
  expect tab.texts(css("[data-plant=P1] code")) == ["…", "…", "…"]
  expect not tab.is_visible("Record what came up")
  wait(1s)
  expect tab.texts(css("[data-plant=P1] code")) == ["hh", "FF", "bb"]
}

fn expect_only_a_new_answer(tab: BrowserTab) {
  worked_out = css(".reading, .absence, .verdict, .comparison, .paired")
  expect is_working(tab) and tab.count(worked_out) == 0
  wait(1s)
  expect tab.count(worked_out) > 0
}

test "a lagging answer is never shown with another notebook, by whatever way that came"
    with Patience = Impatient {} {
  set_time_limit(120s)
  last = each(Example.all)
  tab = open_with(last.notebook())
  wait(1s)
  for next in Example.all.filter(it => it != last) {
    open_file(tab, json.encode(next.notebook()))
    expect_only_a_new_answer(tab)
    tab.click("Undo")
    expect_only_a_new_answer(tab)
    for example in [next, last] {
      store_notebook(tab, example.notebook())
      expect_only_a_new_answer(tab)
    }
  }
}

test "a lagging answer stays in view when a plant is added, corrected or removed"
    with Patience = Impatient {} {
  var book = Example.trial_plot.notebook()
  tab = open_with(book)
  wait(1s)
  match each(0..3) {
    0 => add_plant(edit book, [])
    1 => make_unavailable(edit book, 1)
    else => book.remove_plant(3)
  }

  store_notebook(tab, book)
  expect is_working(tab)
  expect tab.texts(css("[data-plant=Kano] .reading"))[0] == "tall, may carry short (1/17)"
}

test "a corrected look is drawn at once, though the answer lags" with Patience = Impatient {} {
  tab = open_with(Example.doubtful_plant.notebook())
  wait(1s)
  tab.click("Edit Kano")
  pages.describe(tab, "Kano", ["late"])
  tab.click("Save")
  expect is_working(tab)
  expect tab.attribute(css("[data-plant=Kano] .plant"), "data-looks") == "tall late bristled"
}

test "a lagging warning doesn't go on saying that a gene is missing once it's brought in"
    with Patience = Impatient {} {
  var book = Example.two_lines.notebook()
  book.remove_plant(2)
  tab = open_with(book)
  tab.type("Confidence", "90")
  expect is_working(tab) and tab.count(css(".missing")) == 1
  wait(1s)
  add_plant(edit book, [:bristled])
  store_notebook(tab, book)
  expect is_working(tab) and tab.count(css(".missing")) == 0
}
