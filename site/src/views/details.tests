import big { Nat }
import test_tabs { css }
import ../rules/examples { Example }
import ../rules/helpers { add_family, add_plant }
import ../rules/notebook { Notebook }
import ../rules/traits { Looks }
import ./pages { open_page, open_to_breed_true, open_with }

with test_tabs

test "three genes segregate 27 to 9 to 9 to 9 to 3 to 3 to 3 to 1" {
  tab = open_with(Example.two_lines.notebook())
  expect tab.texts(css(".outcomes b"))
    == ["3/64", "1/64", "9/64", "3/64", "9/64", "3/64", "27/64", "9/64"]
  expect tab.texts(css(".outcomes small"))[5..7] == ["tall early smooth", "tall late bristled"]
  expect tab.texts(css(".outcomes .on-target > :not(svg)"))
    == ["3/64", "4.6%", "short early bristled"]
  expect tab.texts(css(".sum")) == ["(3 + 1 + 9 + 3 + 9 + 3 + 27 + 9) / 64 = 1"]

  tab.click("Flowering: either")
  pages.settle()
  expect tab.texts(css(".outcomes .on-target b")) == ["3/64", "9/64"]
}

test "long fractions are there in full, and sum to one" {
  var book = Notebook()
  plant = add_plant(edit book, [:tall, :early, :bristled])
  add_family(edit book, plant, plant, [(:tall, 60)])
  tab = open_with(book)
  expect tab.texts(css(".outcomes .on-target .percent")) == ["<0.1%"]
  tab.click("The exact fractions, which sum to one")
  fractions = tab.texts(css(".exact dd"))
  expect fractions.size == 4
  var total = Nat.zero()
  for fraction in fractions {
    total = total.add(Nat.parse_decimal(fraction.cut('/').0) else panic("not a number"))
  }

  expect fractions.all(fraction => fraction.ends_with("/{total}"))
}

test "the chart passes through the advised count, where it has just met the confidence" {
  tab = open_page()
  tab.click("Why this many")
  expect tab.texts(css(".curve .mark")) == ["23 → 95.3%"]
  expect tab.texts(css(".curve .tick")).join(" ") == "0 5 10 15 20 25 30 35 40 45"

  // The plot is 500 wide for 46 seedlings and 200 high, so 1/8 is 25 up and 95% is 190 up.
  points = tab.attribute(css(".curve polyline"), "points") else ""
  expect points.starts_with("44.0,220.0 54.9,195.0 ") and points.contains(" 294.0,29.3 ")
  expect tab.attribute(css(".curve line.wanted"), "y1") == "30"
  expect tab.attribute(css(".curve circle"), "cx") == "294"
}

test "a seedling's name under the odds has a line for each word" {
  tab = open_page()
  name = tab.bounding_box(css(".on-target small"))
  expect name.width > 30.0 and name.height < 60.0
}

// No text under the odds has a line that's this high, in pixels, and any two lines are higher.
const line_limit = 26.0

fn expect_readable_odds(book: Notebook) {
  tab = open_with(book)
  for width in [1280, 390, 360] {
    tab.resize(width, 800)
    cells = tab.bounding_boxes(css(".outcomes li"))
    words = tab.texts(css(".outcomes small"))[0].split(' ').list().size
    for at, cell in cells { expect cells[..at].all(other => not other.overlaps(cell)) }
    expect not tab.overflows_horizontally(css("html, .outcomes, .outcomes li, .outcomes li > *"))
    for figure in tab.bounding_boxes(css(".outcomes b, .outcomes .percent")) {
      expect figure.height < line_limit
    }

    // A broken word would make one more line, and a name's lines are about 17 pixels high.
    for name in tab.bounding_boxes(css(".outcomes small")) {
      expect (name.height / 17.0).round() == F64(words)
    }
  }

  tab.close()
}

test "no word or figure under the odds is broken, cut off or laid over another" {
  set_time_limit(480s)
  for example in Example.all {
    var book = example.notebook()
    expect_readable_odds(book)
    book.follow(Looks([:short, :early, :smooth, :gray]))
    expect_readable_odds(book)
  }

  // Each seedling more makes the fractions longer, until only percentages are shown.
  for seedlings in 1..=10 {
    var book = Notebook()
    plant = add_plant(edit book, [:tall, :early, :bristled])
    add_family(edit book, plant, plant, [(:tall, seedlings)])
    expect_readable_odds(book)
  }
}

test "at 360 pixels, all three tabs can be read without scrolling" {
  tab = open_page()
  tab.resize(360, 800)
  expect tab.texts(css("[role=tab]")) == ["Offspring odds", "Why this many", "Try a sowing"]
  expect not tab.overflows_horizontally(css("html, [role=tablist], [role=tab]"))
}

test "to breed true, the odds still go by looks and add a fraction, and the chart counts that" {
  expect open_page().count(css(".true-share")) == 0
  tab = open_to_breed_true(Example.trial_plot.notebook())
  expect tab.texts(css(".outcomes .on-target b")) == ["3/64"]
  expect tab.texts(css(".true-share")) == [
    "These odds go by looks. Of all the seedlings, the fraction that breeds true is 1/64 (1.5%).",
  ]

  // The plot is 500 wide for 382 seedlings and 200 high, so 1/64 is 3.1 up.
  tab.click("Why this many")
  expect tab.texts(css(".curve .mark")) == ["191 → 95.0%"]
  expect tab.attribute(css(".curve polyline"), "points")?.starts_with("44.0,220.0 45.3,216.9 ")
    == true
  expect tab.has_text(css("[role=tabpanel]"), "at least one seedling that breeds true")
}

test "a long fraction that breeds true is there in full, even beside short odds" {
  var book = Notebook()
  plant = add_plant(edit book, [:short, :early, :bristled])
  add_plant(edit book, [:short, :early, :bristled], :pure_line)
  add_family(edit book, plant, plant, [(:bristled, 12)])
  tab = open_to_breed_true(book)
  tab.click("P1 × P2")
  pages.settle()
  expect tab.texts(css(".outcomes b")) == ["1"] and tab.texts(css(".true-share b")) == ["97.0%"]

  // P1 is pure at odds of 4^12 to 2 x 3^12, and if it isn't then half of the seedlings are.
  tab.click("The exact fraction that breeds true")
  expect tab.texts(css(".exact dd")) == ["{4.pow(12) + 3.pow(12)}/{4.pow(12) + 2 * 3.pow(12)}"]
}

test "the details of a plan for looks alone are as with the switch off" {
  book = Example.three_lines.notebook()
  var shown = List<List<Text>>()
  for must_breed_true in [false, true] {
    tab = if must_breed_true { open_to_breed_true(book) } else { open_with(book) }
    texts = tab.texts(css("[role=tabpanel]"))
    tab.click("Why this many")
    shown.push(texts + tab.texts(css("[role=tabpanel]")))
    tab.click("Try a sowing")
    expect tab.has_text(css(".result"), " of 15 on target. ")
  }

  expect shown[0] == shown[1]
}
