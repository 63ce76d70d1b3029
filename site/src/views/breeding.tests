// The page's advice while the target must breed true.
import test_tabs { BrowserTab, css }
import ../rules/examples { Example }
import ../rules/helpers { add_family, add_plant }
import ../rules/notebook { Notebook }
import ../rules/records { Plant }
import ../rules/seedlings { Room }
import ../rules/traits { Looks }
import ./pages { open_to_breed_true, remarks, verdict }

with test_tabs

test "a pure line with the target's looks is the line for certain, and no sowing is advised" {
  tab = open_to_breed_true(Example.two_lines.notebook())
  for look in ["tall", "late"] { tab.click(look) }
  expect verdict(tab) == [
    "Save the selfed seed of Awned Giant",
    "The chance that it breeds true for tall, late and bristled is 100%.",
  ]
  expect remarks(tab) == ["You don't need another sowing."]
  expect tab.count(css(".verdict button, [role=tablist]")) == 0
}

test "a line that isn't certain names each look that it may still carry" {
  var book = Notebook()
  book.goal.target = Looks([:tall, :early, :bristled])
  plant = add_plant(edit book, [:tall, :early, :bristled])
  add_family(edit book, plant, plant, [(:tall, 16), (:bristled, 16)])
  tab = open_to_breed_true(book)
  expect verdict(tab)[1] == "The chance that it breeds true for tall, early and bristled is 96.1%."
  expect remarks(tab)[0] == "It may still carry short or smooth."
}

test "no plant is the line without a target, if it isn't available, or while the records conflict" {
  var book = Example.two_lines.notebook()
  book.goal.target = Looks {}
  expect verdict(open_to_breed_true(book))[0] == "Choose a target"

  book.goal.target = Looks([:tall, :late, :bristled])
  var resting = copy book
  resting.save_plant(Plant { ..book.records.plants[1], is_available: false })
  tab = open_to_breed_true(resting)
  expect verdict(tab)[0] == "These plants can't give your target"
  expect tab.is_visible(
    "No available plant carries tall, late or bristled. You'll need to bring in one that does."
  )

  add_family(edit book, 1, 1, [(:tall, 1)])
  conflicted = open_to_breed_true(book)
  expect verdict(conflicted).is_empty() and conflicted.count(css(".conflicts")) == 1
}

fn with_room(example: Example, room: Room) -> Notebook {
  var book = example.notebook()
  book.goal.room = room
  book
}

fn is_for_looks_alone(tab: BrowserTab) -> Bool {
  tab.texts(css(".looks-alone b")) == ["This is for looks alone."]
}

test "with room for 10, the trial plot's advice is for looks alone" {
  tab = open_to_breed_true(with_room(:trial_plot, 10))

  // 1 - (1 - 27/512)^10 is 0.418.
  expect tab.texts(css("tbody tr:first-child td"))
    == ["1", "Amber selfed", "2", "27/512", "–", "41.8%"]
  expect verdict(tab) == [
    "Cross Amber × Pip",
    "Raise 10 seedlings in each of two seasons",
    "The chance that at least one is short, early and bristled is 79.4%, which is short of your 95%.",
  ]
  expect is_for_looks_alone(tab)
  expect tab.texts(css(".counted")) == [
    "These odds and counts are for seedlings that breed true. The advice, Amber × Pip, is for looks alone.",
  ]
}

test "with room for 13 it has even odds, so it's bred for though it falls short" {
  tab = open_to_breed_true(with_room(:trial_plot, 13))
  expect verdict(tab) == [
    "Self-pollinate Amber",
    "Raise 13 seedlings in each of two seasons",
    "The chance that at least one is short, early and bristled, and breeds true, is 50.5%, which is short of your 95%.",
  ]
  expect tab.texts(css(".kicker")) == ["Next season, your best try"] and not is_for_looks_alone(tab)
}

test "three lines get their first step, for looks alone" {
  tab = open_to_breed_true(Example.three_lines.notebook())
  expect verdict(tab) == [
    "Cross Dwarf 23 × Awned Giant",
    "Raise 15 seedlings in the second season",
    "The chance that at least one is short and bristled is 95.5%.",
  ]
  expect tab.texts(css(".kicker")) == ["Next season, as a first step"] and is_for_looks_alone(tab)
}

test "the pairing that's advised for looks alone can be picked to see it breed true" {
  tab = open_to_breed_true(with_room(:trial_plot, 10))
  expect tab.count(css(".row-link[aria-current=true]")) == 0
  tab.click("Amber × Pip")

  // 1 - (1 - 25/512)^10 is 0.3938.
  expect verdict(tab)[2].contains(", and breeds true, is 39.3%, ")
  expect tab.texts(css(".kicker")) == ["For comparison"] and not is_for_looks_alone(tab)
  expect tab.texts(css(".row-link[aria-current=true]")) == ["Amber × Pip"]
  tab.click("Back to the advice")
  expect verdict(tab)[2].contains(" is 79.4%, ") and is_for_looks_alone(tab)
}
