import test_tabs { css }
import ../rules/examples { Example }
import ../rules/notebook { Notebook }
import ../rules/seedlings { Room }
import ./pages { open_page, open_with, store_notebook, type_room, verdict }

with test_tabs

test "the page says why it has no advice" {
  expect verdict(open_with(Notebook()))[0] == "Start with your plants"

  var book = Example.two_lines.notebook()
  book.remove_plant(2)
  tab = open_with(book)
  expect verdict(tab)[0] == "These plants can't give your target"
  expect tab.is_visible(
    "No available plant carries bristled. You'll need to bring in one that does."
  )
  for trait in ["Height", "Flowering", "Bristles"] { tab.click("{trait}: either") }
  expect verdict(tab)[0] == "Choose a target"
}

test "a bed that's too small for a first step isn't blamed on the plants" {
  var book = Example.three_lines.notebook()
  book.goal.room = 14
  tab = open_with(book)
  expect verdict(tab) == [
    "Your target is more than two seasons away",
    "No pairing can give short, early and bristled millet within two seasons, and no first step toward it reaches 95% with room for 14. More room, or a lower confidence, may allow one.",
  ]

  type_room(tab, "15")
  pages.settle()
  expect tab.texts(css(".kicker")) == ["Next season, as a first step"]
}

test "the plants are said to be unable to give the target just when a wanted look is in none" {
  set_time_limit(120s)
  tab = open_page()
  for lines in 1..8 {
    // Each line has one of the wanted looks, and a bit of `lines` says whether it's there.
    var book = Example.three_lines.notebook()
    for at in 0..3 {
      if ((lines >> at) & 1) == 0 { book.remove_plant(at + 1) }
    }

    for room in [1, 14, 15, 200] {
      book.goal.room = Room(room)
      store_notebook(tab, book)
      pages.settle()
      is_advised = tab.count(css(".kicker")) == 1
      expect (verdict(tab)[0] == "These plants can't give your target")
        == (lines != 7 and not is_advised)
    }
  }
}
