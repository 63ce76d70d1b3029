import json
import test_tabs { BrowserTab, css }
import ./rules/examples { Example }
import ./rules/helpers { add_family, add_plant }
import ./rules/notebook { Goal, Notebook }
import ./rules/records { Family, Parents, Plant }
import ./rules/traits { Looks }
import ./views/pages { describe, open_page, open_with, settle, store_notebook, verdict }

with test_tabs

test "a small notebook with four genes in doubt takes input while it's worked out" {
  set_time_limit(120s)
  var book = Notebook()
  book.follow(Looks([:short, :early, :smooth, :golden]))
  book.goal = Goal { target: Looks([:short, :early, :bristled, :golden]), room: 300 }
  for _ in 0..6 { add_plant(edit book, []) }
  for id in 1..=5 {
    add_family(edit book, id, id + 1, [(:tall, 30), (:late, 30), (:bristled, 30), (:gray, 30)])
  }

  tab = open_page()
  store_notebook(tab, book)
  tab.click("Add a plant")
  describe(tab, "Meanwhile", [])
  expect not tab.is_visible("Cross P1 × P6")
  expect verdict(tab)[2].contains(" is 44.2%, ") and tab.is_visible("Cross P1 × P6")
  expect tab.value("What do you call it?") == "Meanwhile"
}

type Change =
  | target
  | confidence
  | room
  | switch
  | new_plant
  | rename
  | conflict
  | new_gene
  | other_notebook

fn changed(before: Notebook, change: Change) -> Notebook {
  var book = copy before
  match change {
    :target => book.goal.target.set(:height, :tall)
    :confidence => book.goal.confidence = 50
    :room => book.goal.room = 2
    :switch => book.goal.must_breed_true = true
    :new_plant => add_plant(edit book, [:short, :early, :bristled], :pure_line)
    :rename => {
      for plant in before.records.plants {
        book.save_plant(Plant { ..plant, name: "{plant.name}!" })
      }
    }
    :conflict => {
      id = add_plant(edit book, [:short])
      add_family(edit book, id, id, [(:tall, 1)])
    }
    :new_gene => book.follow(Looks([:tall, :early, :smooth, :gray]))
    :other_notebook => book = Notebook()
  }

  book
}

fn counsel(tab: BrowserTab) -> List<Text> {
  tab.texts(css(".verdict, .conflicts, .warning, .comparison"))
}

// A test's worker answers after 10 ms, so advice that changes at once was worked out on the spot.
test "no change is worked out on the spot, and until a quick answer nothing blinks" {
  set_time_limit(120s)
  book = each(Example.all).notebook()
  tab = open_with(book)
  for change in Change.all {
    for next in [changed(book, change), book] {
      before = counsel(tab)
      store_notebook(tab, next)
      expect counsel(tab) == before
      expect tab.count(css(".stale, .working")) == 0 and not tab.texts(css("code")).has("…")
      settle()
      expect counsel(tab) != before
    }
  }
}

test "the page opens with its first answer, and not with gaps for one" {
  tab = test_tabs.open_tab("/")
  expect tab.is_visible("The millet you want")
  expect tab.count(css(".verdict, .plant-card, .empty, .working")) == 0
  settle()
  expect tab.count(css(".verdict")) == 1 and tab.count(css(".plant-card")) == 5
}

test "a run of changes ends at the last one's answer, even if that's where it began" {
  (last, raise) = each(("99", "Raise 35 seedlings"), ("95", "Raise 23 seedlings"))
  tab = open_page()
  for confidence in ["50", "60", last] { tab.type("Confidence", confidence) }
  expect verdict(tab)[1] == raise
  test_tabs.wait(1s)
  expect verdict(tab)[1] == raise and tab.count(css(".working")) == 0
}

test "a card that's drawn until a quick answer comes can't remove or restore anything" {
  var book = Example.trial_plot.notebook()
  tab = open_with(book)
  book.save_plant(Plant { ..book.records.plants[4], name: "Zinder" })
  book.save_family(Family {
    ..book.records.families[0],
    parents: Parents { mother: 1, father: none },
  })

  store_notebook(tab, book)
  for button in [
    "More for Pip",
    "Remove",
    "Remove the count for Kano × Dwarf 23",
    "Edit Pip",
    "Save",
  ] {
    tab.click(button)
  }

  expect tab.stored(:local, "notebook") == json.encode(book)
}
