import test_tabs { css }
import ../rules/examples { Example }
import ../rules/helpers { add_family, add_named }
import ../rules/notebook { Notebook, unsaved }
import ../rules/records { Plant }
import ../rules/traits { Looks }
import ./pages { open_page, open_with, verdict }

with test_tabs

test "the table ranks the pairings, with those that take one season first" {
  tab = open_page()
  expect tab.texts(css(".rival b, .rival span"))
    == ["Amber × Pip", "23 seedlings, next season", "Amber selfed", "63 seedlings, next season"]

  // Mopti × Amber gives 1/4 short, 1/2 early and 1/2 bristled.
  expect tab.texts(css("tbody tr:nth-child(-n+3) td")) == [
    "1", "Amber × Pip", "1", "1/8", "23", "95.3%",
    "2", "Mopti × Amber", "1", "1/16", "47", "95.1%",
    "3", "Amber selfed", "1", "3/64", "63", "95.1%",
  ]
}

test "a pairing that can't work has no count, and says so when it's picked" {
  tab = open_with(Example.two_lines.notebook())
  expect tab.texts(css("tbody tr:nth-child(2) td")) == ["2", "Dwarf 23 selfed", "–", "0", "–", "0%"]
  expect tab.texts(css(".rival b"))[1] == "None can give the target"
  tab.click("Dwarf 23 selfed")
  expect verdict(tab)
    == ["Self-pollinate Dwarf 23", "No seedling can be short, early and bristled this way."]
}

test "another pairing can be looked at, and isn't passed off as the advice" {
  tab = open_page()
  tab.click("Mopti × Amber")
  pages.settle()
  expect tab.texts(css(".kicker")) == ["For comparison"]
  expect verdict(tab)[..2] == ["Cross Mopti × Amber", "Raise 47 seedlings"]
  tab.type("Confidence", "50")
  expect verdict(tab)[..2] == ["Cross Mopti × Amber", "Raise 11 seedlings"]
  tab.click("Back to the advice")
  expect verdict(tab)[..2] == ["Cross Amber × Pip", "Raise 6 seedlings"]
}

test "a cross whose seedlings differ is carried on one seed from each" {
  tab = open_page()
  tab.click("Kano × Pip")

  expect verdict(tab)[1] == "Raise 30 seedlings in each of two seasons"

  // Kano is HH 16 times in 17, which gives 1/4 x 3/8 on target, and 16/17 x (29/32)^30 is 4.9%.
  expect tab.texts(css(".seasons li")) == [
    "Next season. Raise 30 seedlings, and keep them whatever their looks.",
    "The season after. Self each, and raise one seedling from each. To record that season, keep the seedling that was selfed, and count its seed as its own family.",
  ]
}

test "the table can be searched for a plant" {
  tab = open_page()
  tab.type("Find a plant", "dwarf")
  test_tabs.wait(1s)
  expect tab.count(css("tbody .row-link")) == 5
}

test "the table can be sorted by the seedlings in all" {
  tab = open_page()
  tab.click(css("th button", text: "Seedlings"))
  expect tab.texts(css("tbody tr:nth-child(-n+5) td:nth-child(5)"))
    == ["23", "47", "30, then 30", "63", "59, then 59"]
}

test "there's a way back from a pairing to the reason that there's no advice" {
  var book = Example.two_lines.notebook()
  book.remove_plant(2)
  tab = open_with(book)
  tab.click("Dwarf 23 selfed")
  tab.click("Back to the advice")
  expect verdict(tab)[0] == "These plants can't give your target"
}

test "whatever the advice is, another pairing can be looked at and left again" {
  var book = each(Example.two_lines, :three_lines).notebook()
  book.goal.room = each(1, 200)
  tab = open_with(book)
  advised = verdict(tab)
  expect not tab.is_visible("Back to the advice")
  tab.click(css("tbody tr:last-child .row-link"))
  pages.settle()
  expect tab.texts(css(".kicker")) == ["For comparison"] and tab.is_focused(css("#advice"))
  tab.click("Back to the advice")
  expect verdict(tab) == advised
}

test "a hybrid that's named for its parents isn't mistaken for their cross" {
  var book = Notebook()
  for name in ["Kano", "Mopti selfed", "Kano × Mopti"] {
    book.save_plant(Plant {
      id: unsaved,
      name,
      looks: Looks([:short, :early, :bristled]),
      origin: :pure_line,
    })
  }

  expect open_with(book).texts(css("tbody .row-link")) == [
    "Kano selfed",
    "(Mopti selfed) selfed",
    "(Kano × Mopti) selfed",
    "Kano × (Mopti selfed)",
    "Kano × (Kano × Mopti)",
    "(Mopti selfed) × (Kano × Mopti)",
  ]
}

test "under a first step, the table says that it's for the whole target, and names the step" {
  tab = open_with(Example.three_lines.notebook())
  said: List<Text> = [
    "This table compares pairings for your whole target: short, early and bristled. The advised first step is Dwarf 23 × Awned Giant, for short and bristled, with 1 and then 15 seedlings and a 95.5% chance, in two seasons.",
  ]

  expect tab.texts(css(".comparison .scope")) == said
  expect tab.texts(css(".rival b"))
    == ["None can give the whole target", "None can give the whole target"]
  tab.click("Iniadi selfed")
  expect verdict(tab)[0] == "Self-pollinate Iniadi" and tab.texts(css(".comparison .scope")) == said
}

test "the advised plan is always in the comparison, as its first row or as a first step" {
  var book = each(Example.all).notebook()
  book.goal.room = each(15, 200)
  tab = open_with(book)
  [heading, raise, promise] = verdict(tab) else panic("each example has advice")
  (count, chance) = (raise.words().list()[1], promise.cut('%').0.cut_last(' ').1 else "")
  if tab.texts(css(".kicker")) != ["Next season, as a first step"] {
    expect tab.count(css(".scope")) == 0 and not tab.has_text(css(".comparison"), "whole target")
    expect heading.contains(tab.texts(css("tbody .row-link"))[0].replace(" selfed", ""))
    return
  }

  [said] = tab.texts(css(".scope")) else panic("the comparison doesn't name the first step")
  looks = promise.cut_text("one is ").1?.cut_text(" is ").0 else ""
  expect said.contains(heading.cut(' ').1 else "")
  expect said.contains("for {looks}, with 1 and then {count} seedling")
    and said.contains(" {chance}% chance")
  expect not tab.is_visible("None can give the target")
}

test "with the switch on, the table counts seedlings that breed true, and says so" {
  tab = open_page()
  expect tab.count(css(".counted")) == 0
  tab.click("It must breed true")
  pages.settle()
  expect tab.texts(css(".counted")) == ["These odds and counts are for seedlings that breed true."]

  // In two seasons, Amber × Pip gives 5/8 short, 5/8 early and 1/8 pure bristled.
  expect tab.texts(css("tbody tr:nth-child(-n+2) td")) == [
    "1", "Amber selfed", "1", "1/64", "191", "95.0%",
    "2", "Amber × Pip", "2", "25/512", "60, then 60", "95.0%",
  ]
}

test "a plan that raises 1 and then 63 is advised over one that raises 63 twice" {
  var book = Notebook()
  add_named(edit book, "Dwarf", [:short, :late, :smooth], :pure_line)
  kano = add_named(edit book, "Kano", [:tall, :early, :bristled])
  add_named(edit book, "Giant", [:tall, :early, :bristled], :pure_line)
  add_family(edit book, kano, kano, [(:tall, 40), (:early, 40), (:bristled, 40)])
  tab = open_with(book)
  expect verdict(tab)[0] == "Cross Dwarf × Giant" and verdict(tab)[2].ends_with(" is 95.1%.")
  expect tab.texts(css("tbody tr:nth-child(-n+2) td:is(:nth-child(2), :nth-child(5))"))
    == ["Dwarf × Giant", "1, then 63", "Dwarf × Kano", "63, then 63"]
  expect tab.texts(css(".rival span"))[0] == "1 and then 63 seedlings, in two seasons"
}

test "64 seedlings in all are advised over 34 in each season, and are sorted before them" {
  var book = Notebook()
  add_named(edit book, "Dwarf", [:short, :late, :smooth], :pure_line)
  add_named(edit book, "Giant", [:tall, :early, :bristled], :pure_line)
  add_named(edit book, "Tiny", [:short, :late, :bristled])
  tab = open_with(book)
  expect verdict(tab)[0] == "Cross Dwarf × Giant"
  tab.click(css("th button", text: "Seedlings"))
  expect tab.texts(css("tbody tr:nth-child(-n+2) td:is(:nth-child(2), :nth-child(5))"))
    == ["Dwarf × Giant", "1, then 63", "Giant × Tiny", "34, then 34"]
}

test "both seasons' numbers fit a phone" {
  var book = Example.trial_plot.notebook()
  book.goal = notebook.Goal { ..book.goal, confidence: 99, room: 2000, must_breed_true: true }
  tab = open_with(book)
  tab.resize(360, 800)  // Much narrower, and the headings alone make the table scroll.
  expect tab.has_text(css("tbody"), ", then ")
  expect not tab.overflows_horizontally(css("html, .comparison, .comparison div"))
}
