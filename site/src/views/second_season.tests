// The page's advice once the first season of a plan for two has been recorded.
import test_tabs { BrowserTab, css }
import ../rules/examples { Example }
import ../rules/helpers { add_family, add_named }
import ../rules/notebook { Goal, Notebook }
import ../rules/offspring { is_uniform }
import ../rules/report { Question, report_on }
import ../rules/traits { Look, Looks }
import ../rules/trial { sow }
import ./pages { open_with, save_count, verdict }

with test_tabs

fn mopti_and_giant() -> Notebook {
  var book = Notebook()
  mopti = add_named(edit book, "Mopti", [:tall, :early, :smooth])
  add_named(edit book, "Giant", [:tall, :early, :bristled], :pure_line)
  add_family(edit book, mopti, mopti, [(:short, 3), (:tall, 9)])
  book
}

const crossing: List<Text> = [
  "Cross Mopti × Giant",
  "Raise 31 seedlings in each of two seasons",
  "The chance that at least one is short, early and bristled is 95.2%.",
]

// Half of them carry short and all carry smooth, which gives 1/8 x 3/4. 1 - (29/32)^31 is 0.9527.
const selfing: List<Text> = [
  "Self-pollinate 31 seedlings of Mopti × Giant",
  "Raise 1 seedling from each",
  "The chance that at least one is short, early and bristled is 95.2%.",
]

fn all_alike(count: Int) -> List<(Str, Int)> {
  [("short", 0), ("tall", count), ("early", count), ("late", 0), ("bristled", count), ("smooth", 0)]
}

fn after_the_first_season() -> BrowserTab {
  tab = open_with(mopti_and_giant())
  expect verdict(tab) == crossing
  tab.click("Record the first season")
  save_count(tab, all_alike(31))
  tab
}

test "once the first season is recorded, the advice is to self its seedlings" {
  expect verdict(after_the_first_season()) == selfing
}

type Bed = Int where 1 <= it <= 12
type Row = Int where 0 <= it <= 9

test "a first season that leaves some chance is never followed by another plan for two" (
  wanted: (Bool, Bool, Bool),
  must_breed_true: Bool,
  room: Bed,
  row: Row,
  seed: u8,
) {
  set_time_limit(120s)
  target = Looks([
    if wanted.0 { Look.tall } else { :short },
    if wanted.1 { :late } else { :early },
    if wanted.2 { :smooth } else { :bristled },
  ])

  var book = Example.trial_plot.notebook()
  book.goal = Goal { target, room, must_breed_true }
  report = report_on(Question { records: book.records, goal: book.goal })
  started = report.advice.plans[row].choice
  parents = report.findings.pairing(started.mother, started.father) else panic("it's in the table")
  if started.route == :direct or is_uniform(parents, target) { return }

  // There's some chance if one of the seedlings has a copy of each wanted gene.
  bed = sow(parents, :direct, room, u64(seed))
  if not bed.any(it => target.all.all(look => not it.pure.has(look.other()))) { return }

  tab = open_with(book)
  tab.click(css("tbody tr:nth-child({row + 1}) .row-link"))
  pages.settle()
  tab.click("Record the first season")
  looks = target.all.flat_map(look => [look, look.other()])
  save_count(tab, looks.map(look => (look.name, Int(bed.count(it => it.looks.has(look))))))
  expect tab.count(css("dialog")) == 0 and tab.count(css(".verdict")) == 1
  expect not tab.is_visible("Record the first season")
}
