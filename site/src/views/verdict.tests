import test_tabs { BrowserTab, css }
import ../rules/examples { Example }
import ../rules/helpers { add_named, make_unavailable }
import ../rules/notebook { Notebook }
import ../rules/seedlings { Confidence }
import ./notebooks { kano_alone }
import ./pages { open_page, open_with, toggle_available, type_room, verdict }

with test_tabs

test "the trial plot's best cross is on target one time in eight" {
  tab = open_page()

  // 1 - (7/8)^23 is 0.9536, and 1 - (7/8)^22 is 0.9470.
  expect verdict(tab) == [
    "Cross Amber × Pip",
    "Raise 23 seedlings",
    "The chance that at least one is short, early and bristled is 95.3%.",
  ]
  expect pages.remarks(tab) == [
    "That's the fewest that reach 95%. With 22 it's 94.7%.",
    "A seedling that's on target won't breed true yet, since it also carries a hidden form.",
  ]
  expect tab.texts(css(".scene figcaption")) == ["Amber", "Pip", "Target"]
}

test "the count follows the confidence and the target, which last after a reload" {
  tab = open_page()
  tab.type("Confidence", "99")
  expect verdict(tab)[1] == "Raise 35 seedlings"
  tab.click("Bristles: either")
  tab.reload()
  expect verdict(tab) == [
    "Self-pollinate Pip",
    "Raise 1 seedling",
    "The chance that at least one is short and early is 100%.",
  ]
  expect pages.remarks(tab)
    == ["A seedling that's on target will breed true.", "Pip already looks like your target."]
}

test "two pure lines get a plan for two seasons" {
  tab = open_with(Example.two_lines.notebook())
  expect verdict(tab)[..2]
    == ["Cross Dwarf 23 × Awned Giant", "Raise 63 seedlings in the second season"]
  expect tab.texts(css(".seasons li")) == [
    "Next season. Raise one seedling. They'd all have the same genes for your target.",
    "The season after. Self it, and raise 63 seedlings. To record that season, keep the seedling that was selfed, and count its seed as its own family.",
  ]
  expect pages.remarks(tab)[1] == "A seedling that's on target has a 33.3% chance of breeding true."
}

test "a small bed is said to fall short, and a room that isn't a count is turned down" {
  tab = open_with(Example.two_lines.notebook())
  for room in ["40", "0", "2001", "lots", ""] {
    type_room(tab, room)
    expect verdict(tab)[1..] == [
      "Raise 40 seedlings in the second season",
      "The chance that at least one is short, early and bristled is 85.3%, which is short of your 95%.",
    ]
  }

  expect pages.remarks(tab)[0] == "That's all you have room for. It would take 63 to reach 95%."
}

test "a plant that may lack the gene gets a test, and no promise" {
  tab = open_with(Example.doubtful_plant.notebook())
  tab.click("Bristles: either")

  // Three tall seedlings leave 27/59 for a carrier, and 11 more show it with 1 - (3/4)^11.
  expect verdict(tab) == [
    "Self-pollinate Kano",
    "Raise 11 seedlings as a test",
    "The chance that at least one is short and early is 43.8%, which is short of your 95%.",
  ]
  expect pages.remarks(tab)[0]
    == "If the genes are there, 11 is the fewest that reach 95%. Finding none would make that less likely, but wouldn't rule it out."
  expect pages.remarks(tab)[1] == "A full bed of 200 would have a 45.7% chance."
  expect pages.remarks(tab)[2]
    == "This plant may not have all the genes needed, so however many you raise, the chance levels off at 45.7%."
}

test "a bed that's too small even for a test is filled, and is said to fall short" {
  tab = open_with(Example.doubtful_plant.notebook())
  tab.click("Bristles: either")
  type_room(tab, "2")

  // Two seasons give 3/8 for each seedling of a carrier, and 27/59 x (1 - (5/8)^2) is 0.2788.
  expect verdict(tab)[1..] == [
    "Raise 2 seedlings in each of two seasons",
    "The chance that at least one is short and early is 27.8%, which is short of your 95%.",
  ]
  expect pages.remarks(tab)[0] == "That's all you have room for, and even 2,000 wouldn't reach 95%."
  expect tab.texts(css(".kicker")) == ["Next season, your best try"]
}

test "a bed that just holds the count is enough" {
  tab = open_page()
  type_room(tab, "23")
  expect pages.remarks(tab)[0] == "That's the fewest that reach 95%. With 22 it's 94.7%."
}

test "a plant that's no longer available isn't offered as being on target" {
  tab = open_page()
  tab.click("Bristles: either")
  expect pages.remarks(tab).has("Pip already looks like your target.")
  toggle_available(tab, "Pip")
  expect not pages.remarks(tab).has("Pip already looks like your target.")
}

test "each available plant that looks like the target is named, and none leaves no advice" {
  var book = Notebook()
  for name in ["Ada", "Bea", "Cleo"] { add_named(edit book, name, [:short, :early, :bristled]) }
  make_unavailable(edit book, 3)
  tab = open_with(book)
  expect verdict(tab) == [
    "Cross Ada × Bea",
    "Raise 2 seedlings",
    "The chance that at least one is short, early and bristled is 97.2%.",
  ]
  expect pages.remarks(tab).last() == "Ada and Bea already look like your target."

  for id in [1, 2] { make_unavailable(edit book, id) }

  expect verdict(open_with(book))[0] == "No plant is available"
}

fn expect_clear_seasons(tab: BrowserTab) {
  if verdict(tab)[1].contains("season") {
    expect tab.texts(css(".verdict .primary")) == ["Record the first season"]
    expect tab.texts(css(".seasons li"))[1].ends_with("count its seed as its own family.")
  } else {
    expect tab.texts(css(".verdict .primary")) == ["Record what came up"]
  }
}

test "whatever plan is in view, its button can't be taken for the second season's" {
  tab = open_with(each(Example.all).notebook())
  expect_clear_seasons(tab)
  for pairing in tab.texts(css("tbody .row-link")) {
    tab.click(pairing)
    expect_clear_seasons(tab)
  }
}

test "a test that leaves room to spare also gives a full bed's chance" {
  tab = open_with(kano_alone())
  tab.type("Confidence", "67")
  expect verdict(tab)[1..] == [
    "Raise 5 seedlings as a test",
    "The chance that at least one is short, early and bristled is 45.6%, which is short of your 67%.",
  ]
  expect pages.remarks(tab).has("A full bed of 200 would have a 66.6% chance.")

  tab.type("Confidence", "66")
  expect verdict(tab)[1..]
    == ["Raise 21 seedlings", "The chance that at least one is short, early and bristled is 66.0%."]
  expect not tab.has_text(css(".verdict"), "full bed")
}

type Few = Int where 0 <= it <= 16

// The table's chance is a full bed's wherever it has no count.
test "a plan that falls short never leaves out the chance that her whole bed has" (
  tall: Few,
  spare_room: Few,
  confidence: Confidence,
) {
  var book = kano_alone(tall)
  book.goal.confidence = confidence
  book.goal.room = 4 + spare_room
  tab = open_with(book)
  tab.click(css(".row-link"))  // The advice may be a first step, which the table doesn't have.
  pages.settle()
  [_, _, _, _, count, chance] = tab.texts(css("tbody td")) else panic("Kano has one pairing")
  is_unfilled = count == "–" and not verdict(tab)[1].starts_with("Raise {book.goal.room} ")
  expect tab.has_text(css(".verdict"), chance)
  expect pages.remarks(tab).filter(remark => remark.contains("full bed"))
    == if is_unfilled {
      ["A full bed of {book.goal.room} would have a {chance} chance."]
    } else {
      []
    }
}
