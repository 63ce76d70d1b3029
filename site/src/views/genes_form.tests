import test_tabs { css }
import ../rules/examples { Example }
import ../rules/traits { Look, Looks, Trait }
import ./pages { describe, open_page, open_with, readings, store_notebook, toggle_trait, verdict }

with test_tabs

test "a fourth gene makes sixteen kinds of seedling" {
  tab = open_with(Example.two_lines.notebook())
  tab.click("Genes")
  tab.click("Grain")
  tab.click("Save")
  expect readings(tab, "Dwarf 23")[3] == "may be gray (1/2)"
  for (name, grain) in [("Dwarf 23", "gray"), ("Awned Giant", "golden")] {
    tab.click("Edit {name}")
    describe(tab, name, [grain])
    tab.click("Save")
  }

  tab.click("golden")
  pages.settle()
  expect tab.count(css(".outcomes li")) == 16
  expect tab.texts(css(".outcomes .on-target b")) == ["9/256"]
  expect verdict(tab)[1] == "Raise 84 seedlings in the second season"
}

test "if bristles are the hidden look, the target is three times rarer" {
  tab = open_with(Example.two_lines.notebook())
  tab.click("Genes")
  tab.type("Bristles dominance", "smooth hides bristled")
  tab.click("Save")
  pages.settle()
  expect tab.texts(css(".outcomes .on-target b")) == ["1/64"]
  expect verdict(tab)[1] == "Raise 191 seedlings in the second season"
}

test "one gene has to be followed, and the others' records come back when they are" {
  tab = open_page()
  tab.click("Genes")
  for trait in ["Height", "Flowering", "Bristles"] { tab.click(css("dialog label", text: trait)) }
  tab.click("Save")
  expect tab.texts(css("dialog .danger")) == ["Follow at least one gene."]
  tab.click(css("dialog label", text: "Flowering"))
  tab.click("Save")
  expect verdict(tab)[2] == "The chance that at least one is early is 100%."

  tab.click("Genes")
  tab.click(css("dialog label", text: "Height"))
  tab.click("Save")
  expect readings(tab, "Kano") == ["tall, may carry short (1/17)", "early, breeds true"]
}

test "which look is dominant is kept while a trait isn't followed" {
  tab = open_with(Example.two_lines.notebook())
  tab.click("Genes")
  tab.type("Bristles dominance", "smooth hides bristled")
  tab.click("Save")
  toggle_trait(tab, "Bristles")
  tab.reload()
  pages.settle()
  toggle_trait(tab, "Bristles")
  expect verdict(tab)[1] == "Raise 191 seedlings in the second season"
}

test "leaving any trait and following it again changes nothing that's shown" {
  set_time_limit(120s)
  tab = open_page()
  usual = Looks(Trait.all.map(trait => trait.usual_hidden))
  for hidden in Look.all {
    var book = Example.two_lines.notebook(), genes = usual
    genes.set(hidden.trait(), hidden)
    book.follow(genes)
    book.goal.room = 20
    store_notebook(tab, book)
    pages.settle()
    shown = tab.texts(css("main"))
    for _ in 0..2 { toggle_trait(tab, hidden.trait().label) }
    expect tab.texts(css("main")) == shown

    // The same goes for a box that's cleared and ticked again before saving.
    tab.click("Genes")
    tab.click(css("dialog label", text: hidden.trait().label))
    tab.click(css("dialog label", text: hidden.trait().label))
    tab.click("Save")
    pages.settle()
    expect tab.texts(css("main")) == shown
  }
}
