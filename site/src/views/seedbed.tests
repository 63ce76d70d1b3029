import test_tabs { css }
import ../rules/examples { Example }
import ./pages { open_page, open_to_breed_true }

with test_tabs

test "each sowing draws the advised number, and its tally matches what's drawn" {
  tab = open_page()
  tab.click("Try a sowing")
  var successes = 0
  for season in 1..=4 {
    if season > 1 { tab.click("Sow again") }
    hits = tab.count(css(".bed [data-looks='short early bristled']"))
    if hits > 0 { successes += 1 }
    expect tab.count(css(".bed .plant")) == 23 and tab.count(css(".bed .hit")) == hits
    expect tab.texts(css(".result")) == [
      "{hits} of 23 on target. Found in {successes} of {season.with_noun("sowing", "sowings")} so far.",
    ]
  }

  // Another plan starts a new tally.
  tab.click("Dwarf 23 selfed")
  pages.settle()
  expect tab.texts(css(".result")) == ["0 of 200 on target. Found in 0 of 1 sowing so far."]
  expect tab.count(css(".bed [data-looks='short late smooth']")) == 100
}

test "a sowing to breed true counts those that look right and those that breed true" {
  var book = Example.trial_plot.notebook()
  book.goal.confidence = 50
  tab = open_to_breed_true(book)
  tab.click("Try a sowing")
  var successes = 0, misleading = 0
  for season in 1..=12 {
    if season > 1 { tab.click("Sow again") }
    right = tab.count(css(".bed [data-looks='short early bristled']"))
    pure = tab.count(css(".bed .hit [data-looks='short early bristled']"))
    if pure > 0 { successes += 1 } else if right > 0 { misleading += 1 }
    expect tab.count(css(".bed .looks-right")) == right and tab.count(css(".bed .hit")) == pure
    (look, breed) =
      (if right == 1 { "looks" } else { "look" }, if pure == 1 { "breeds" } else { "breed" })
    expect tab.texts(css(".result")) == [
      "{right} of 45 {look} right, and {pure} {breed} true. A line was found in {successes} of {season.with_noun("sowing", "sowings")} so far.",
    ]
  }

  // Some sowings had seedlings that looked right, and still weren't counted as finding one.
  expect successes > 0 and misleading > 0
}
