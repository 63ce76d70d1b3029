import test_tabs { css }
import ./pages { open_page }

with test_tabs

test "each sowing draws the advised number, and its tally matches what's drawn" {
  tab = open_page()
  tab.click("Try a sowing")
  var successes = 0
  for season in 1..=4 {
    if season > 1 { tab.click("Sow again") }
    hits = tab.count(css(".bed [data-looks='short early bristled']"))
    if hits > 0 { successes += 1 }
    expect tab.count(css(".bed .plant")) == 23 and tab.count(css(".bed .hit")) == hits
    expect tab.texts(css(".result")) == [
      "{hits} of 23 on target. Found in {successes} of {season.with_noun("sowing", "sowings")} so far.",
    ]
  }

  // Another plan starts a new tally.
  tab.click("Dwarf 23 selfed")
  pages.settle()
  expect tab.texts(css(".result")) == ["0 of 200 on target. Found in 0 of 1 sowing so far."]
  expect tab.count(css(".bed [data-looks='short late smooth']")) == 100
}
