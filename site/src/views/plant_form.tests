import test_tabs { css }
import ../rules/examples { Example }
import ../rules/notebook { Notebook }
import ./pages { describe, open_page, open_with, readings, toggle_available, verdict }

with test_tabs

test "a plant, and then its short mother, turn a long shot into advice" {
  tab = open_with(Notebook())
  tab.click("Add your first plant")
  describe(tab, " Zinder ", ["tall", "early", "bristled"])
  tab.click("Save")
  expect readings(tab, "Zinder")[0] == "tall, may carry short (2/3)"
  expect tab.texts(css(".kicker")) == ["Next season, your best try"]

  tab.click("More for Zinder")
  tab.click("Add a parent")
  describe(tab, "Old Dwarf", ["short", "smooth"])
  tab.click("Save")
  expect readings(tab, "Zinder")
    == ["tall, carries short", "early, breeds true", "bristled, carries smooth"]
  expect readings(tab, "Old Dwarf")[1] == "may be early (1/2) or carry it (1/2)"
  expect tab.texts(css(".origin"))
    == ["From Old Dwarf, open-pollinated", "Background unknown · on record only"]

  // 3/16 are on target, and (13/16)^15 is 4.4%.
  expect verdict(tab)[..2] == ["Self-pollinate Zinder", "Raise 15 seedlings"]
}

test "a hybrid is entered by its parents, and needs no looks" {
  tab = open_with(Example.two_lines.notebook())
  tab.click("Add a plant")
  describe(tab, "Hybrid", [])
  tab.click("From plants in this notebook")
  tab.click("Save")
  pages.settle()
  expect tab.count(css("dialog")) == 1 and tab.count(css(".plant-card")) == 2

  tab.type("Mother", "Dwarf 23")
  tab.type("Pollen from", "Awned Giant")
  tab.click("Save")
  pages.settle()
  expect tab.texts(css("[data-plant=Hybrid] code")) == ["Hh", "Ff", "Bb"]
  expect verdict(tab)[..2] == ["Cross Dwarf 23 × Hybrid", "Raise 23 seedlings"]
}

test "a mistake is explained, and the form keeps what was typed" {
  tab = open_page()
  tab.click("Add a plant")
  describe(tab, "", ["short"])
  tab.click("Save")
  expect tab.texts(css("dialog .alert")) == ["Give the plant a name of up to 24 characters."]
  describe(tab, "kano", [])
  tab.click("Save")
  expect tab.texts(css("dialog .alert")) == ["Another plant already has that name."]
  describe(tab, "Kano 2", [])
  tab.click("Save")
  expect readings(tab, "Kano 2")[0] == "short, breeds true"
}

test "a plant can't be made its own ancestor, and canceling changes nothing" {
  tab = open_page()
  tab.click("Edit Kano")
  describe(tab, "Renamed", [])
  tab.click("From plants in this notebook")
  tab.type("Mother", "Amber")
  tab.click("Save")
  expect tab.texts(css("dialog .alert")) == ["That would make a plant its own ancestor."]
  tab.press("escape")
  expect tab.texts(css("[data-plant=Kano] .origin")) == ["Background unknown"]
  tab.click("Edit Pip")
  expect tab.value("What do you call it?") == "Pip"
  expect tab.is_checked("It's one of the seedlings that I counted")
}

test "a plant that isn't available is still evidence, but isn't paired" {
  tab = open_page()
  tab.click("Mopti × Amber")
  toggle_available(tab, "Dwarf 23")
  expect verdict(tab)[0] == "Cross Amber × Pip"
  expect readings(tab, "Amber")[0] == "tall, carries short"
  expect tab.texts(css("tbody .row-link")).all(name => not name.contains("Dwarf"))
}

test "removing a parent asks first, and takes its evidence with it" {
  tab = open_page()
  for answer in ["Cancel", "Remove"] {
    expect readings(tab, "Kano")[0] == "tall, may carry short (1/17)"
    tab.click("More for Dwarf 23")
    tab.click("Remove")
    tab.click(css("dialog button", text: answer))
  }

  // Only tall Amber is left, which a carrier has with 3/4, so it's 2 x 3/4 to 1.
  expect readings(tab, "Kano")[0] == "tall, may carry short (3/5)"
  expect tab.texts(css("[data-plant=Amber] .origin")) == ["From Kano, open-pollinated"]
}

test "two tabs that each add a plant keep both" {
  (first, second) = (open_page(), open_page())
  for tab in [first, second] { tab.click("Add a plant") }
  describe(first, "East", [])
  describe(second, "West", [])
  for tab in [first, second] { tab.click("Save") }
  pages.settle()
  expect first.texts(css(".plant-card h3"))[5..] == ["East", "West"]
}

test "a plant gets both of its parents and a sibling, and keeps them when it's edited" {
  tab = open_with(Example.doubtful_plant.notebook())
  for name in ["Mother", "Father"] {
    tab.click("Know a parent of Kano?")
    describe(tab, name, ["tall"])
    tab.click("Save")
    pages.settle()
  }

  expect not tab.is_visible("Know a parent of Kano?")
  tab.click("More for Kano")
  tab.click("Add a sibling")
  describe(tab, "Sister", ["short"])
  tab.click("Save")
  pages.settle()
  tab.click("Edit Kano")
  tab.click("Save")
  pages.settle()
  expect tab.texts(css("[data-plant=Kano] .origin, [data-plant=Sister] .origin"))
    == ["From Mother × Father", "From Mother × Father"]
  expect readings(tab, "Father")[0] == "tall, carries short"
}

test "a form that was left open doesn't write over a plant of another notebook" {
  (first, second) = (open_page(), open_page())
  first.click("Edit Kano")
  second.click("start with your own plants")
  pages.settle()
  second.click("Add a plant")
  describe(second, "Mine", ["short"])
  second.click("Save")
  pages.settle()
  first.press_in("What do you call it?", "enter")
  pages.settle()
  expect second.texts(css(".plant-card h3")) == ["Mine"]
}

test "a sibling of a kept seedling isn't counted a second time without a word" {
  tab = open_page()
  tab.click("More for Amber")
  tab.click("Add a sibling")
  describe(tab, "Sister", ["tall"])
  expect tab.texts(css(".twice")) == [
    "You've counted seedlings of these parents. If this is one of them, say so above, or it will count twice.",
  ]

  tab.click("It's one of the seedlings that I counted")
  tab.type("Family", "Kano × Dwarf 23")
  tab.click("Save")
  expect readings(tab, "Kano")[0] == "tall, may carry short (1/17)"
}

test "the form says that a pure line is taken at its word" {
  tab = open_page()
  tab.click(each("Add a plant", "Edit Dwarf 23"))
  expect tab.texts(css("dialog .note")) == [
    "A pure line is taken at its word, so one seedling can rule out a hidden form. If you're unsure, choose “I don't know”.",
  ]
}
