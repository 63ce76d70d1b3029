// The page's advice once the first season of a plan for two has been recorded.
import test_tabs { BrowserTab, css }
import ../rules/examples { Example }
import ../rules/helpers { add_family, add_named }
import ../rules/notebook { Goal, Notebook }
import ../rules/offspring { is_uniform }
import ../rules/report { Question, report_on }
import ../rules/traits { Look, Looks }
import ../rules/trial { sow }
import ./pages {
  keep, open_file, open_with, remarks, save_count, toggle_available, toggle_trait, type_room,
  type_survival, verdict,
}

with test_tabs

fn mopti_and_giant() -> Notebook {
  var book = Notebook()
  mopti = add_named(edit book, "Mopti", [:tall, :early, :smooth])
  add_named(edit book, "Giant", [:tall, :early, :bristled], :pure_line)
  add_family(edit book, mopti, mopti, [(:short, 3), (:tall, 9)])
  book
}

const crossing: List<Text> = [
  "Cross Mopti × Giant",
  "Raise 31 seedlings in each of two seasons",
  "The chance that at least one is short, early and bristled is 95.2%.",
]

// Half of them carry short and all carry smooth, which gives 1/8 x 3/4. 1 - (29/32)^31 is 0.9527.
const finishing: List<Text> = [
  "Self-pollinate 31 seedlings of Mopti × Giant",
  "Raise 1 seedling from each",
  "The chance that at least one is short, early and bristled is 95.2%.",
]

fn all_alike(count: Int) -> List<(Str, Int)> {
  [("short", 0), ("tall", count), ("early", count), ("late", 0), ("bristled", count), ("smooth", 0)]
}

fn after_the_first_season() -> BrowserTab {
  tab = open_with(mopti_and_giant())
  expect verdict(tab) == crossing
  tab.click("Record the first season")
  save_count(tab, all_alike(31))
  tab
}

test "once the first season is recorded, the advice is to self its seedlings" {
  tab = after_the_first_season()
  expect verdict(tab) == finishing
  expect remarks(tab) == [
    "That's the fewest to self that reach 95%, taken whatever their looks.",
    "To record this season, keep the seedling that was selfed, and count its seed as its own family. Then mark it done.",
  ]

  expect tab.has_text(css(".comparison .scope"), "These pairings would start afresh.")
  type_survival(tab, "50")
  expect verdict(tab) == finishing and tab.count(css(".losses, [role=tablist]")) == 0
  keep(tab, "Mopti × Giant", "Reed")
  expect verdict(tab) == finishing
  tab.reload()
  expect verdict(tab) == finishing
}

test "she selfs fewer of them to be less sure, and all of them to be surer" {
  tab = after_the_first_season()
  tab.type("Confidence", "50")
  expect verdict(tab) == [
    "Self-pollinate 8 seedlings of Mopti × Giant",
    "Raise 1 seedling from each",
    "The chance that at least one is short, early and bristled is 54.5%.",
  ]
  tab.type("Confidence", "99")
  expect verdict(tab) == [
    "Self-pollinate 31 seedlings of Mopti × Giant",
    "Raise 1 seedling from each",
    "The chance that at least one is short, early and bristled is 95.2%, which is short of your 99%.",
  ]
}

test "its parents needn't be available, and she isn't told to bring in what the seedlings carry" {
  tab = after_the_first_season()
  for name in ["Mopti", "Giant"] {
    toggle_available(tab, name)
    expect verdict(tab) == finishing and tab.count(css(".warning")) == 0
  }
}

test "once it's done, a gene that only the seedlings had is missing" {
  tab = after_the_first_season()
  toggle_available(tab, "Mopti")
  expect verdict(tab) == finishing and tab.count(css(".warning")) == 0
  tab.click("Mark the second season done")
  pages.settle()
  expect tab.texts(css(".warning"))
    == ["No available plant carries short. You'll need to bring in one that does."]
  expect tab.is_focused(css("#advice"))
}

test "it follows the count when that's edited" {
  tab = after_the_first_season()
  tab.click("Edit the count for Mopti × Giant")
  save_count(tab, all_alike(30))
  expect verdict(tab) == [
    "Self-pollinate 30 seedlings of Mopti × Giant",
    "Raise 1 seedling from each",
    "The chance that at least one is short, early and bristled is 94.7%, which is short of your 95%.",
  ]
  expect remarks(tab)[0].starts_with("That's all that the family has, ")
  tab.click("Edit the count for Mopti × Giant")
  save_count(tab, all_alike(40))
  expect verdict(tab) == finishing
  type_room(tab, "30")
  expect remarks(tab)[0].starts_with("That's all you have room for, ")
}

test "it ends when it's marked done or its family goes, and Undo brings it back" {
  tab = after_the_first_season()
  tab.click(
    each(
      "Mark the second season done",
      "Mark it done, for Mopti × Giant",
      "Remove the count for Mopti × Giant",
    )
  )
  expect verdict(tab) == crossing and tab.count(css(".under-way")) == 0
  tab.click("Undo")
  expect verdict(tab) == finishing
  tab.click("Undo")
  expect verdict(tab) == crossing and tab.count(css(".family-card")) == 1
}

test "it's set aside while the target or the switch is different" {
  (away, back) = each(("It must breed true", "It must breed true"), ("Flowering: either", "early"))
  tab = after_the_first_season()
  expect tab.has_text(css(".under-way"), "is in its second season")
  tab.click(away)
  expect verdict(tab)[0] == "Cross Mopti × Giant"
  expect tab.has_text(css(".under-way"), "set aside")
  tab.click(back)
  expect verdict(tab) == finishing
}

test "it outlasts a new gene and a swap of its parents, but not other parents" {
  tab = after_the_first_season()
  toggle_trait(tab, "Grain")
  expect verdict(tab) == finishing
  tab.click("Edit the count for Mopti × Giant")
  tab.type("Mother", "Giant")
  tab.type("Pollen from", "Mopti")
  tab.click("Save")
  expect verdict(tab)[0] == "Self-pollinate 31 seedlings of Giant × Mopti"
  expect tab.texts(css(".family-card h3")) == ["Mopti selfed", "Giant × Mopti"]

  tab.click("Edit the count for Giant × Mopti")
  tab.type("Pollen from", "The open field")
  tab.click("Save")
  expect verdict(tab)[0] == "Cross Mopti × Giant" and tab.count(css(".under-way")) == 0
}

test "it comes back once a trait is followed again, or a conflict is put right" {
  tab = after_the_first_season()
  toggle_trait(tab, "Flowering")
  expect verdict(tab)[0] == "Cross Mopti × Giant" and tab.has_text(css(".under-way"), "set aside")
  toggle_trait(tab, "Flowering")
  expect verdict(tab) == finishing

  tab.click("Edit the count for Mopti × Giant")
  save_count(tab, [("short", 1), ("tall", 30)])
  expect tab.is_visible("These records can't all be true") and verdict(tab).is_empty()
  expect tab.texts(css(".under-way button")) == ["Mark it done"]
  tab.click("Edit the count for Mopti × Giant")
  save_count(tab, all_alike(31))
  expect verdict(tab) == finishing
}

test "it's downloaded with the notebook" {
  tab = after_the_first_season()
  tab.click("Download")
  other = test_tabs.open_tab("/", browser: "phone")
  open_file(other, tab.downloads()[0].body)
  expect verdict(other) == finishing
}

test "a pairing can be looked at meanwhile, and recording its first season starts another" {
  tab = after_the_first_season()
  tab.click(css(".row-link", text: "Mopti × Giant"))
  expect verdict(tab) == crossing and tab.texts(css(".kicker")) == ["For comparison"]
  tab.click("Back to the advice")
  expect verdict(tab) == finishing
  tab.click(css(".row-link", text: "Mopti × Giant"))
  pages.settle()
  tab.click("Record the first season")
  save_count(tab, all_alike(1))
  expect verdict(tab)[..2]
    == ["Self-pollinate 1 seedling of Mopti × Giant (sowing 2)", "Raise 1 seedling from it"]
  expect tab.count(css(".under-way")) == 1
}

test "the same count starts no second season if it's just added" {
  tab = open_with(mopti_and_giant())
  tab.click("Add a count")
  tab.type("Mother", "Mopti")
  tab.type("Pollen from", "Giant")
  save_count(tab, all_alike(31))
  expect verdict(tab) == crossing and tab.count(css(".family-card")) == 2
}

test "nor does a plan that selfs just one seedling" {
  tab = open_with(Example.two_lines.notebook())
  tab.click("Record the first season")
  save_count(tab, [("short", 0), ("tall", 1)])
  expect tab.count(css(".family-card")) == 1 and tab.count(css(".under-way")) == 0
}

test "a first step's second season is for that step's looks, and says so" {
  var book = mopti_and_giant()
  book.goal = Goal { target: Looks([:short, :late, :bristled]), must_breed_true: true }
  tab = open_with(book)
  tab.click("Record the first season")
  save_count(tab, all_alike(31))
  expect verdict(tab)[2] == "The chance that at least one is short and bristled is 95.2%."
  expect remarks(tab)[1..3] == [
    "This is a first step, which leaves late for a later cross.",
    "This is for looks alone, as its plan was.",
  ]
  expect tab.texts(css(".warning"))
    == ["No available plant carries late. You'll need to bring in one that does."]
}

test "a plan for a line that breeds true keeps that promise in its second season" {
  var book = mopti_and_giant()
  book.goal.must_breed_true = true
  tab = open_with(book)

  // 1 - (31/32)^95 is 0.951.
  promise = "The chance that at least one is short, early and bristled, and breeds true, is 95.1%."
  expect verdict(tab)[1..] == ["Raise 95 seedlings in each of two seasons", promise]
  tab.click("Record the first season")
  save_count(tab, all_alike(95))
  expect verdict(tab)[0] == "Self-pollinate 95 seedlings of Mopti × Giant"
  expect verdict(tab)[2] == promise
}

test "a smaller family for a line is all selfed, and she keeps what looks right" {
  tab = open_with(mopti_and_giant())
  tab.click("It must breed true")
  expect verdict(tab)[1] == "Raise 95 seedlings in each of two seasons"
  tab.click("Record the first season")
  save_count(tab, all_alike(40))
  expect verdict(tab) == [
    "Self-pollinate 40 seedlings of Mopti × Giant",
    "Raise 1 seedling from each",
    "The chance that at least one is short, early and bristled, and breeds true, is 71.9%, which is short of your 95%.",
  ]
  expect remarks(tab)[1] == "Keep every new seedling that looks right."
}

test "a pairing that she looks at meanwhile still says why a plant that looks right gets no test" {
  var book = Notebook()
  book.goal = Goal { target: Looks([:tall, :late, :bristled]), room: 2, must_breed_true: true }
  add_named(edit book, "Sana", [:tall, :late, :bristled])
  tab = open_with(book)
  tab.click("Record the first season")
  save_count(tab, [("early", 1), ("late", 1)])
  expect tab.texts(css(".kicker")) == ["Next season, the second of two"]
  tab.click(css(".row-link"))
  expect remarks(tab).last() == "Its own chance of breeding true is 0%, so it gets no test."
}

test "the second season fits a phone" {
  tab = after_the_first_season()
  tab.resize(320, 800)
  expect not tab.overflows_horizontally(css("html, .verdict, .verdict button, .family-card"))
}

type Bed = Int where 1 <= it <= 12
type Row = Int where 0 <= it <= 9

test "a first season that leaves some chance is never followed by another plan for two" (
  wanted: (Bool, Bool, Bool),
  must_breed_true: Bool,
  room: Bed,
  row: Row,
  seed: u8,
) {
  set_time_limit(120s)
  target = Looks([
    if wanted.0 { Look.tall } else { :short },
    if wanted.1 { :late } else { :early },
    if wanted.2 { :smooth } else { :bristled },
  ])

  var book = Example.trial_plot.notebook()
  book.goal = Goal { target, room, must_breed_true }
  report = report_on(Question { records: book.records, goal: book.goal })
  started = report.advice.plans[row].choice
  parents = report.findings.pairing(started.mother, started.father) else panic("it's in the table")
  if started.route() == :direct or is_uniform(parents, target) { return }

  // There's some chance if one of the seedlings has a copy of each wanted gene.
  bed = sow(parents, :direct, room, u64(seed))
  if not bed.any(it => target.all.all(look => not it.pure.has(look.other()))) { return }

  tab = open_with(book)
  tab.click(css("tbody tr:nth-child({row + 1}) .row-link"))
  pages.settle()
  tab.click("Record the first season")
  looks = target.all.flat_map(look => [look, look.other()])
  save_count(tab, looks.map(look => (look.name, Int(bed.count(it => it.looks.has(look))))))
  expect tab.count(css("dialog")) == 0 and tab.count(css(".verdict")) == 1
  expect not tab.is_visible("Record the first season")
}
