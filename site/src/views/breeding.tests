// The page's advice while the target must breed true.
import test_tabs { BrowserTab, css }
import ../rules/advice { advise }
import ../rules/examples { Example }
import ../rules/findings { infer }
import ../rules/helpers { add_family, add_named, add_plant, make_unavailable, offspring }
import ../rules/notebook { Goal, Notebook }
import ../rules/records { Count, Id, Plant }
import ../rules/seedlings { Room }
import ../rules/traits { Look, Looks }
import ./pages { open_to_breed_true, open_with, remarks, save_count, type_survival, verdict }

with test_tabs

test "a pure line with the target's looks is the line for certain, and no sowing is advised" {
  tab = open_to_breed_true(Example.two_lines.notebook())
  for look in ["tall", "late"] { tab.click(look) }
  expect verdict(tab) == [
    "Save the selfed seed of Awned Giant",
    "The chance that it breeds true for tall, late and bristled is 100%.",
  ]
  expect remarks(tab) == ["You don't need another sowing."]
  expect tab.count(css(".verdict button, [role=tablist]")) == 0
}

test "a line that isn't certain names each look that it may still carry" {
  var book = Notebook()
  book.goal.target = Looks([:tall, :early, :bristled])
  plant = add_plant(edit book, [:tall, :early, :bristled])
  add_family(edit book, plant, plant, [(:tall, 16), (:bristled, 16)])
  tab = open_to_breed_true(book)
  expect verdict(tab)[1] == "The chance that it breeds true for tall, early and bristled is 96.1%."
  expect remarks(tab)[0] == "It may still carry short or smooth."
}

test "no plant is the line without a target, if it isn't available, or while the records conflict" {
  var book = Example.two_lines.notebook()
  book.goal.target = Looks {}
  expect verdict(open_to_breed_true(book))[0] == "Choose a target"

  book.goal.target = Looks([:tall, :late, :bristled])
  var resting = copy book
  make_unavailable(edit resting, 2)
  tab = open_to_breed_true(resting)
  expect verdict(tab)[0] == "These plants can't give your target"
  expect tab.is_visible(
    "No available plant carries tall, late or bristled. You'll need to bring in one that does."
  )

  add_family(edit book, 1, 1, [(:tall, 1)])
  conflicted = open_to_breed_true(book)
  expect verdict(conflicted).is_empty() and conflicted.count(css(".conflicts")) == 1
}

test "to breed true, the trial plot selfs Amber, and keeps all that look right" {
  tab = open_to_breed_true(Example.trial_plot.notebook())

  // 1 - (63/64)^191 is 0.9506, and 1 - (63/64)^190 is 0.9498.
  expect verdict(tab) == [
    "Self-pollinate Amber",
    "Raise 191 seedlings",
    "The chance that at least one is short, early and bristled, and breeds true, is 95.0%.",
  ]
  expect remarks(tab) == [
    "That's the fewest that reach 95%. With 190 it's 94.9%.",
    "You can't tell by eye which breed true, so keep every seedling that looks right. Each has a 33.3% chance of breeding true.",
  ]
}

test "two pure lines give one that breeds true in the second season" {
  tab = open_to_breed_true(Example.two_lines.notebook())
  expect verdict(tab) == [
    "Cross Dwarf 23 × Awned Giant",
    "Raise 191 seedlings in the second season",
    "The chance that at least one is short, early and bristled, and breeds true, is 95.0%.",
  ]
  expect remarks(tab)[1].contains("keep every seedling that looks right in the second season.")
}

test "where only hidden looks are wanted, she can tell by eye which breed true" {
  var book = Example.two_lines.notebook()
  book.goal.target = Looks([:short, :early])
  make_unavailable(edit book, 1)
  add_plant(edit book, [], offspring(1, 2))
  tab = open_to_breed_true(book)
  expect verdict(tab)[..2] == ["Self-pollinate P3", "Raise 47 seedlings"]
  expect remarks(tab)[1..] == ["A seedling that's on target will breed true."]
}

fn with_room(example: Example, room: Room) -> Notebook {
  var book = example.notebook()
  book.goal.room = room
  book
}

fn is_for_looks_alone(tab: BrowserTab) -> Bool {
  tab.texts(css(".looks-alone b")) == ["This is for looks alone."]
}

test "with room for 10, the trial plot's advice is for looks alone" {
  tab = open_to_breed_true(with_room(:trial_plot, 10))

  // 1 - (1 - 27/512)^10 is 0.418.
  expect tab.texts(css("tbody tr:first-child td"))
    == ["1", "Amber selfed", "2", "27/512", "–", "41.8%"]
  expect verdict(tab) == [
    "Cross Amber × Pip",
    "Raise 10 seedlings in each of two seasons",
    "The chance that at least one is short, early and bristled is 79.4%, which is short of your 95%.",
  ]
  expect is_for_looks_alone(tab)
  expect tab.texts(css(".counted")) == [
    "These odds and counts are for seedlings that breed true. The advice, Amber × Pip, is for looks alone.",
  ]
}

test "with room for 13 it has even odds, so it's bred for though it falls short" {
  tab = open_to_breed_true(with_room(:trial_plot, 13))
  expect verdict(tab) == [
    "Self-pollinate Amber",
    "Raise 13 seedlings in each of two seasons",
    "The chance that at least one is short, early and bristled, and breeds true, is 50.5%, which is short of your 95%.",
  ]
  expect tab.texts(css(".kicker")) == ["Next season, your best try"] and not is_for_looks_alone(tab)
}

test "three lines get their first step, for looks alone" {
  tab = open_to_breed_true(Example.three_lines.notebook())
  expect verdict(tab) == [
    "Cross Dwarf 23 × Awned Giant",
    "Raise 15 seedlings in the second season",
    "The chance that at least one is short and bristled is 95.5%.",
  ]
  expect tab.texts(css(".kicker")) == ["Next season, as a first step"] and is_for_looks_alone(tab)
}

test "the pairing that's advised for looks alone can be picked to see it breed true" {
  tab = open_to_breed_true(with_room(:trial_plot, 10))
  expect tab.count(css(".row-link[aria-current=true]")) == 0
  tab.click("Amber × Pip")

  // 1 - (1 - 25/512)^10 is 0.3938.
  expect verdict(tab)[2].contains(", and breeds true, is 39.3%, ")
  expect tab.texts(css(".kicker")) == ["For comparison"] and not is_for_looks_alone(tab)
  expect tab.texts(css(".row-link[aria-current=true]")) == ["Amber × Pip"]
  tab.click("Back to the advice")
  expect verdict(tab)[2].contains(" is 79.4%, ") and is_for_looks_alone(tab)
}

fn id_of(book: Notebook, name: Str) -> Id {
  book.records.plants.first_where(plant => plant.name == name)?.id else panic("there's no {name}")
}

// The trial plot, a season on.
fn with_star() -> Notebook {
  var book = Example.trial_plot.notebook()
  counts: List<(Look, Count)> = [
    (:short, 12), (:tall, 11), (:early, 11), (:late, 12), (:bristled, 12), (:smooth, 11),
  ]
  family = add_family(edit book, id_of(book, "Amber"), id_of(book, "Pip"), counts)
  add_named(edit book, "Star", [:short, :early, :bristled], :kept(family))
  book
}

// And a season after that.
fn with_daughters(room: Room = 200) -> Notebook {
  var book = with_star()
  book.goal.room = room
  star = id_of(book, "Star")
  family =
    add_family(edit book, star, star, [(:short, 11), (:early, 11), (:bristled, 8), (:smooth, 3)])
  for name in ["Ada", "Bea", "Cleo"] {
    add_named(edit book, name, [:short, :early, :bristled], :kept(family))
  }

  book
}

fn tests(tab: BrowserTab) -> List<Text> {
  pages.settle()
  tab.texts(css(".tests h3, .tests p"))
}

fn crossed_with_dwarf(name: Str) -> List<Text> {
  [
    "Cross {name} × Dwarf 23",
    "Raise 6 seedlings, and watch for smooth.",
    "The chance that {name} breeds true is 33.3% now, and 96.9% if the test is clean.",
    "Selfing would take 13. The cross's seedlings aren't the line.",
  ]
}

fn waiting(tab: BrowserTab) -> List<Text> { remarks(tab).filter(it => it.contains("waiting")) }

test "a plant that surely carries a hidden look is selfed, and gets no test" {
  tab = open_to_breed_true(with_star())
  expect verdict(tab) == [
    "Self-pollinate Star",
    "Raise 11 seedlings",
    "The chance that at least one is short, early and bristled, and breeds true, is 95.7%.",
  ]
  expect remarks(tab) == [
    "That's the fewest that reach 95%. With 10 it's 94.3%.",
    "You can't tell by eye which breed true, so keep every seedling that looks right. Each has a 33.3% chance of breeding true.",
    "Star already looks like your target.",
    "Its own chance of breeding true is 0%, so it gets no test.",
  ]
}

test "three kept seedlings are each crossed with a tester, as far as there's room" {
  (room, total, names, left): (Room, Text, List<Text>, List<Text>) = each(
    (200, "Raise 18 seedlings in all", ["Ada", "Bea", "Cleo"], []),
    (18, "Raise 18 seedlings in all", ["Ada", "Bea", "Cleo"], []),
    (17, "Raise 12 seedlings in all", ["Ada", "Bea"], ["Cleo is waiting for room."]),
    (12, "Raise 12 seedlings in all", ["Ada", "Bea"], ["Cleo is waiting for room."]),
    (6, "Raise 6 seedlings", ["Ada"], ["Bea and Cleo are waiting for room."]),
  )

  tab = open_to_breed_true(with_daughters(room))
  expect tests(tab) == names.flat_map(name => crossed_with_dwarf(name))
  expect verdict(tab)[1] == total and waiting(tab) == left
  expect tab.count(css(".short-of-it")) == 0
}

test "a first test that doesn't fit gets the whole bed, and is said to fall short" {
  tab = open_to_breed_true(with_daughters(room: 4))
  expect verdict(tab)[..2] == ["Test whether Ada breeds true", "Raise 4 seedlings"]
  expect tests(tab) == [
    "Cross Ada × Dwarf 23",
    "Raise 4 seedlings, and watch for smooth.",
    "The chance that Ada breeds true is 33.3% now, and 88.8% if the test is clean.",
    "That's short of your 95%, but it's all you have room for. It would take 6.",
    "Selfing would take 13. The cross's seedlings aren't the line.",
  ]
  expect waiting(tab) == ["Bea and Cleo are waiting for room."]
  expect tab.count(css(".short-of-it")) == 1
}

fn after_testing_ada(bristled: Int, smooth: Int = 0) -> BrowserTab {
  tab = open_to_breed_true(with_daughters())
  tab.click("Record the test of Ada")
  save_count(tab, [("bristled", bristled), ("smooth", smooth)])
  tab
}

test "a clean test makes Ada the line, but never for certain" {
  (bristled, chance) = each((6, "96.9%"), (2000, "99.9%"))
  tab = after_testing_ada(bristled)
  expect verdict(tab) == [
    "Save the selfed seed of Ada",
    "The chance that it breeds true for short, early and bristled is {chance}.",
  ]
  expect remarks(tab)[0] == "It may still carry smooth."
  expect pages.readings(tab, "Ada")[2].starts_with("bristled, may carry smooth")
}

test "a clean test that's one short leaves Ada to be selfed, ahead of the others" {
  tab = after_testing_ada(5)
  selfed: List<Text> = [
    "Self-pollinate Ada",
    "Raise 1 seedling, and watch for smooth.",
    "The chance that Ada breeds true is 94.1% now, and 95.5% if the test is clean.",
  ]

  expect tests(tab) == selfed + crossed_with_dwarf("Bea") + crossed_with_dwarf("Cleo")
  expect verdict(tab)[..2] == ["Test which of 3 plants breed true", "Raise 13 seedlings in all"]
  tab.click("Record the test of Ada")
  save_count(tab, [("bristled", 1), ("smooth", 0)])
  expect verdict(tab)[1].ends_with(" is 95.5%.")
}

test "one smooth seedling leaves only Bea and Cleo to test" {
  tab = after_testing_ada(5, smooth: 1)
  expect tests(tab) == crossed_with_dwarf("Bea") + crossed_with_dwarf("Cleo")
  expect waiting(tab).is_empty()
}

test "at 95% surviving each test takes 7 seeds, and a line takes none" {
  tab = open_to_breed_true(with_daughters())
  type_survival(tab, "95")
  expect verdict(tab)[1] == "Sow 21 seeds in all, for 18 seedlings"
  expect tests(tab) == ["Ada", "Bea", "Cleo"].flat_map(
    name => [
      "Cross {name} × Dwarf 23",
      "Sow 7 seeds, for 6 seedlings, and watch for smooth.",
      "The chance that {name} breeds true is 33.3% now, and 96.9% after a clean test of 6 seedlings.",
      "Selfing would take 13 seedlings. The cross's seedlings aren't the line.",
    ].list()
  )
  expect tab.texts(css(".losses")) == [
    "With 95% surviving, a test's seeds are the fewest that give all of its seedlings at least 95% of the time. Raise all that live.",
  ]

  tab.click("Record the test of Ada")
  save_count(tab, [("bristled", 6), ("smooth", 0)])
  expect verdict(tab)[0] == "Save the selfed seed of Ada"
  expect not tab.has_text(css(".verdict"), "seeds")
}

fn sowings(tab: BrowserTab) -> List<Text> { tests(tab).filter(it => it.starts_with("Sow ")) }

test "each test has its own seeds, and the total is their sum" {
  tab = after_testing_ada(5)
  type_survival(tab, "80")

  // Dividing would give 8 seeds for 6 seedlings, which leave too few one time in five.
  expect sowings(tab) == [
    "Sow 2 seeds, for 1 seedling, and watch for smooth.",
    "Sow 10 seeds, for 6 seedlings, and watch for smooth.",
    "Sow 10 seeds, for 6 seedlings, and watch for smooth.",
  ]
  expect verdict(tab)[1] == "Sow 22 seeds in all, for 13 seedlings"
}

test "the tests share the room by seedlings, and only one that doesn't fit is a full bed" {
  (room, total, how): (Room, Text, Text) = each(
    (12, "Sow 20 seeds in all, for 12 seedlings", "at least 95% of the time"),
    (6, "Sow 10 seeds, for 6 seedlings", "at least 95% of the time"),
    (5, "Sow 7 seeds, for 5 seedlings", "to fill the bed on average"),
  )

  tab = open_to_breed_true(with_daughters(room))
  type_survival(tab, "80")
  expect verdict(tab)[1] == total and tab.has_text(css(".losses"), how)
  expect tab.has_text(css(".tests"), "It would take 6 seedlings.") == (room == 5)
}

test "a plant that may carry two looks is selfed, unless an available plant shows both" {
  var book = Notebook()
  book.goal.target = Looks([:tall, :early, :bristled])
  add_named(edit book, "Kano", [:tall, :early, :bristled])
  selfed: List<Text> = [
    "Self-pollinate Kano",
    "Raise 16 seedlings, and watch for short and smooth.",
    "The chance that Kano breeds true is 11.1% now, and 96.1% if the test is clean.",
  ]

  expect tests(open_to_breed_true(book)) == selfed
  add_named(edit book, "Mopti", [:tall, :early, :smooth])
  expect tests(open_to_breed_true(book)) == selfed
  add_named(edit book, "Dwarf 23", [:short, :late, :smooth], :pure_line)
  expect tests(open_to_breed_true(book)) == [
    "Cross Kano × Dwarf 23",
    "Raise 7 seedlings, and watch for short and smooth.",
    "The chance that Kano breeds true is 11.1% now, and 96.9% if the test is clean.",
    "Selfing would take 16. The cross's seedlings aren't the line.",
  ]

  make_unavailable(edit book, 3)
  expect tests(open_to_breed_true(book)) == selfed
}

test "a plant that's under 5% gets no test, and is bred from" {
  var book = Notebook()
  book.goal.target = Looks([:tall, :late, :bristled])
  add_named(edit book, "Sana", [:tall, :late, :bristled])
  tab = open_to_breed_true(book)
  expect verdict(tab) == [
    "Self-pollinate Sana",
    "Raise 114 seedlings",
    "The chance that at least one is tall, late and bristled, and breeds true, is 95.0%.",
  ]
  expect remarks(tab)[1].ends_with(" Each has a 21.6% chance of breeding true.")
  expect remarks(tab)[3] == "Its own chance of breeding true is 3.7%, so it gets no test."

  // She has the looks, so it's still bred for where that's a long shot.
  add_named(edit book, "Souna", [:tall, :late, :bristled])
  book.goal.room = 1
  cramped = open_to_breed_true(book)
  expect verdict(cramped)[2].contains(", and breeds true, is 19.8%, ")
  expect remarks(cramped).last()
    == "The best of their own chances of breeding true is 3.7%, so they get no test."
}

test "under any advice, a pairing can be picked from the table and left again" {
  var line = Example.two_lines.notebook()
  line.goal.target = Looks([:tall, :late, :bristled])
  tab = open_to_breed_true(
    each(line, with_daughters(), Example.three_lines.notebook(), with_star())
  )
  advised = tab.texts(css(".verdict"))
  expect tab.has_text(css(".counted"), "for seedlings that breed true")
  tab.click(css("tbody tr:nth-child(2) .row-link"))
  pages.settle()
  expect tab.texts(css(".kicker")) == ["For comparison"] and tab.is_focused(css("#advice"))
  tab.click("Back to the advice")
  pages.settle()
  expect tab.texts(css(".verdict")) == advised
}

test "each kind of advice for a line fits a phone, even with long names" {
  set_time_limit(120s)
  var book =
    each(with_daughters(12), with_star(), with_room(:trial_plot, 10), Example.two_lines.notebook())
  if book.records.plants.size == 2 { book.goal.target = Looks([:tall, :late, :bristled]) }
  for plant in copy book.records.plants {
    book.save_plant(Plant { ..plant, name: "{plant.id}".pad_end(24, fill: 'W') })
  }

  tab = open_to_breed_true(book)
  for width in [320, 390] {
    tab.resize(width, 800)
    expect not tab.overflows_horizontally(css("html, .verdict, .tests li, button, .breed-true"))
    for box in tab.bounding_boxes(css(".verdict button, .breed-true")) {
      expect box.x >= 0.0 and box.x + box.width <= F64(width)
    }
  }
}

// Only bristles are followed. These bristled sisters are from a bristled plant that was selfed.
fn sisters(names: [Str]) -> Notebook {
  var book = Notebook()
  book.follow(Looks([:smooth]))
  parent = add_named(edit book, "Parent", [:bristled])
  make_unavailable(edit book, parent)
  for name in names {
    add_named(edit book, name, [:bristled], offspring(parent, parent))
  }

  book
}

const for_that_test_alone = "Each figure is for that test alone. A relative's result can lower it."

test "tests that are advised together warn that a relative's result can lower a promise" {
  tab = open_to_breed_true(sisters(["Ada", "Bea"]))
  expect tests(tab) == ["Ada", "Bea"].flat_map(
    name => [
      "Self-pollinate {name}",
      "Raise 9 seedlings, and watch for smooth.",
      "The chance that {name} breeds true is 64.7% now, and 96.0% if the test is clean.",
    ].list()
  )
  expect tab.is_visible(for_that_test_alone)

  tab.click("Record the test of Bea")
  save_count(tab, [("bristled", 8), ("smooth", 1)])
  tab.click("Record the test of Ada")
  save_count(tab, [("bristled", 9), ("smooth", 0)])
  expect verdict(tab)[0] == "Test whether Ada breeds true"
  expect tests(tab)[2].starts_with("The chance that Ada breeds true is 86.9% now, ")
  expect not tab.is_visible(for_that_test_alone)
}

test "a promise is kept, whatever the other tests show, unless she was warned that it may not be" {
  set_time_limit(120s)
  var book = sisters(["Ada", "Bea", "Cleo"].first_items(each(1, 2, 3)))
  book.goal = Goal { ..book.goal, room: each(5, 12, 200), must_breed_true: true }
  smooth = each(0, 1)
  (goal, was_warned) = (book.current_goal(), open_with(book).is_visible(for_that_test_alone))
  :tests(advised) =
    advise(book.records, infer(book.records), goal).next else panic("each of them is worth a test")

  // The first is clean.
  for at, test in advised.sown {
    (plant, found) = (test.hopeful.plant, if at == 0 { 0 } else { smooth })
    add_family(edit book, plant, plant, [(:bristled, test.count - found), (:smooth, found)])
  }

  first = advised.sown[0]
  card = infer(book.records).reading(first.hopeful.plant, :smooth) else panic("it has a card")
  expect was_warned or not first.if_clean.is_above(card.pure_dominant)
  expect was_warned == (advised.sown.size > 1)
}
