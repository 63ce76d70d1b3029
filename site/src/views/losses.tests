// The page's advice while some seeds are lost.
import test_tabs { BrowserTab, css }
import ../rules/examples { Example }
import ../rules/helpers { add_named, add_plant }
import ../rules/notebook { Goal, Notebook }
import ../rules/seedlings { Survival }
import ../rules/traits { Looks }
import ./pages { open_page, open_with, remarks, type_survival, verdict }

with test_tabs

fn surviving(example: Example, survival: Survival) -> Notebook {
  var book = example.notebook()
  book.goal.survival = survival
  book
}

fn losses(tab: BrowserTab) -> List<Text> {
  pages.settle()
  tab.texts(css(".losses"))
}

test "the trial plot has no number of seeds at 100%, and leads with 29 at 80%" {
  tab = open_page()
  expect verdict(tab)[..2] == ["Cross Amber × Pip", "Raise 23 seedlings"]
  expect not tab.has_text(css(".verdict"), "seeds")
  type_survival(tab, "80")
  expect verdict(tab) == [
    "Cross Amber × Pip",
    "Sow 29 seeds, for 23 seedlings",
    "With 23 seedlings, the chance that at least one is short, early and bristled is 95.3%.",
  ]

  // 1 - (9/10)^29 is 0.9529, and 1 - (9/10)^28 is 0.9477.
  expect losses(tab) == [
    "With 29 seeds and 80% surviving, it's 95.2%. That's the fewest seeds that reach 95%. Raise all that live.",
  ]
  expect remarks(tab)[0] == "That's the fewest seedlings that reach 95%. With 22 it's 94.7%."
  expect tab.texts(css("tbody tr:first-child td"))
    == ["1", "Amber × Pip", "1", "1/8", "23", "95.3%"]
  tab.click("Undo")
  expect verdict(tab)[1] == "Raise 23 seedlings"
  tab.click("Redo")
  tab.reload()
  expect verdict(tab)[1] == "Sow 29 seeds, for 23 seedlings"
}

test "the room doesn't limit the seeds" {
  tab = open_with(surviving(:trial_plot, 80))
  tab.click("It must breed true")
  expect verdict(tab)[..2] == ["Self-pollinate Amber", "Sow 239 seeds, for 191 seedlings"]
  expect tab.count(css(".short-of-it")) == 0
}

test "where the first season raises one seedling, the seeds are for the second" {
  tab = open_with(surviving(:two_lines, 90))
  expect verdict(tab)[1] == "Sow 70 seeds in the second season, for 63 seedlings"
  expect tab.texts(css(".seasons li")) == [
    "Next season. Raise one seedling. They'd all have the same genes for your target.",
    "The season after. Self it, and sow 70 seeds, for 63 seedlings. To record that season, keep the seedling that was selfed, and count its seed as its own family.",
  ]
}

test "a first step gets seeds for its own looks" {
  tab = open_with(surviving(:three_lines, 75))
  expect verdict(tab)[..2]
    == ["Cross Dwarf 23 × Awned Giant", "Sow 20 seeds in the second season, for 15 seedlings"]
  expect tab.texts(css(".kicker")) == ["Next season, as a first step"]
}

test "a full bed is filled on average, in the first season if the second raises one from each" {
  var book = surviving(:trial_plot, 80)
  book.goal.room = 10
  tab = open_with(book)
  expect verdict(tab) == [
    "Cross Amber × Pip",
    "Sow 13 seeds in the first season, for 10 seedlings",
    "With 10 seedlings, the chance that at least one is short, early and bristled is 79.4%, which is short of your 95%.",
  ]
  expect losses(tab)
    == ["With 80% surviving, that's enough seeds to fill the bed on average. Raise all that live."]
  expect tab.texts(css(".seasons li")) == [
    "Next season. Sow 13 seeds, for 10 seedlings, and keep them whatever their looks.",
    "The season after. Self each, and raise one seedling from each. To record that season, keep the seedling that was selfed, and count its seed as its own family.",
  ]
  expect remarks(tab)[0]
    == "That's all the seedlings you have room for. It would take 19 to reach 95%."
}

test "a pairing that she picks leads with its own seeds, unless it has no chance" {
  tab = open_with(surviving(:trial_plot, 50))
  expect verdict(tab)[1] == "Sow 47 seeds, for 23 seedlings"
  tab.click("Amber selfed")

  // 1 - (125/128)^127 is 0.9508, and 1 - (125/128)^126 is 0.9496.
  expect verdict(tab)[..2] == ["Self-pollinate Amber", "Sow 127 seeds, for 63 seedlings"]
  tab.type("Find a plant", "Pip selfed")
  test_tabs.wait(1s)
  tab.click("Pip selfed")
  expect verdict(tab)[1..] == ["No seedling can be short, early and bristled this way."]
  expect losses(tab).is_empty()
}

test "a seedling that's sure to be on target still needs seeds enough to live" {
  tab = open_with(surviving(:trial_plot, 50))
  tab.click("Bristles: either")
  expect verdict(tab)[1] == "Sow 5 seeds, for 1 seedling"
  expect losses(tab)[0].starts_with("With 5 seeds and 50% surviving, it's 96.8%. ")
  type_survival(tab, "95")
  expect verdict(tab)[1] == "Sow 1 seed, for 1 seedling"
}

test "a test for a gene that may be missing has its seeds, and so has the full bed beside it" {
  tab = open_with(surviving(:doubtful_plant, 50))
  tab.click("Bristles: either")
  expect verdict(tab)[1] == "Sow 23 seeds as a test, for 11 seedlings"

  // 27/59 x (1 - (7/8)^23) is 0.4364.
  expect losses(tab) == [
    "With 23 seeds and 50% surviving, it's 43.6%. If the genes are there, that's the fewest seeds that reach 95%. Raise all that live.",
  ]
  expect remarks(tab)[0].starts_with("If the genes are there, 11 is the fewest seedlings that ")
  expect remarks(tab)[1]
    == "A full bed of 200 would have a 45.7% chance. It takes 400 seeds to fill it on average."
}

test "a test that takes two seasons has its seeds in the first" {
  var book = Notebook()
  add_named(edit book, "Mopti", [:tall, :early, :smooth])
  add_named(edit book, "Giant", [:tall, :early, :bristled], :pure_line)
  tab = open_with(book)
  expect verdict(tab) == [
    "Cross Mopti × Giant",
    "Raise 31 seedlings as a test in each of two seasons",
    "The chance that at least one is short, early and bristled is 63.5%, which is short of your 95%.",
  ]
  expect remarks(tab)[1] == "A full bed of 200 would have a 66.6% chance."

  type_survival(tab, "80")
  expect verdict(tab)[1] == "Sow 39 seeds as a test in the first season, for 31 seedlings"
  expect losses(tab)[0].starts_with("With 39 seeds and 80% surviving, it's 63.4%. ")
  expect remarks(tab)[1]
    == "A full bed of 200 would have a 66.6% chance. It takes 250 seeds to fill it on average."
}

test "where a seedling reaches her confidence but no number of seeds does, the page says so" {
  var book = Notebook()
  book.goal = Goal { target: Looks([:short]), confidence: 50, survival: 20 }
  add_plant(edit book, [], :pure_line)
  tab = open_with(book)
  expect verdict(tab)[1] == "Sow 4 seeds, for 1 seedling"
  expect losses(tab) == [
    "With 4 seeds and 20% surviving, it's 29.5%. No number of seeds quite reaches your 50%, but that's enough if the genes are there. Raise all that live.",
  ]
  expect tab.count(css(".short-of-it")) == 1
}

fn by_seedlings(tab: BrowserTab) -> List<Text> {
  pages.settle()
  var texts = tab.texts(css(".verdict h2, .notebook, .comparison"))
  for title in ["Offspring odds", "Why this many"] {
    tab.click(title)
    texts += tab.texts(css("[role=tabpanel]"))
  }

  tab.click("Try a sowing")
  texts + ["{tab.count(css(".bed > span"))} sown"]
}

test "the cards, the pairing, the table, the odds, the chart and the sowing go by seedlings" {
  tab = open_with(each(Example.all).notebook())
  before = by_seedlings(tab)
  type_survival(tab, "10")
  expect verdict(tab)[1].starts_with("Sow ")
  expect by_seedlings(tab) == before
}

test "the note at the foot of the page points to the setting" {
  expect open_page().has_text(css(".about"), "set “Seeds that survive” in your goal")
}

test "the setting and the seeds fit a phone, even with the largest numbers" {
  set_time_limit(120s)
  var book = surviving(each(Example.doubtful_plant, Example.two_lines), 10)
  book.goal = Goal { ..book.goal, confidence: 99, room: 2000, must_breed_true: true }
  var tested = copy book
  for _ in 0..2 { add_plant(edit tested, [:short, :early, :bristled]) }
  tab = open_with(each(book, tested))
  expect verdict(tab)[1].starts_with("Sow ")
  for width in [320, 390] {
    tab.resize(width, 800)
    expect not tab.overflows_horizontally(css("html, .goal, .verdict, .count, .tests li, .about"))
    for box in tab.bounding_boxes(css(".limits .input, .beside")) {
      expect box.x >= 0.0 and box.x + box.width <= F64(width)
    }
  }
}
