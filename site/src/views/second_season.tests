// The page's advice once the first season of a plan for two has been recorded.
import test_tabs { BrowserTab }
import ../rules/helpers { add_family, add_named }
import ../rules/notebook { Notebook }
import ./pages { open_with, save_count, verdict }

with test_tabs

fn mopti_and_giant() -> Notebook {
  var book = Notebook()
  mopti = add_named(edit book, "Mopti", [:tall, :early, :smooth])
  add_named(edit book, "Giant", [:tall, :early, :bristled], :pure_line)
  add_family(edit book, mopti, mopti, [(:short, 3), (:tall, 9)])
  book
}

const crossing: List<Text> = [
  "Cross Mopti × Giant",
  "Raise 31 seedlings in each of two seasons",
  "The chance that at least one is short, early and bristled is 95.2%.",
]

// Half of them carry short and all carry smooth, which gives 1/8 x 3/4. 1 - (29/32)^31 is 0.9527.
const selfing: List<Text> = [
  "Self-pollinate 31 seedlings of Mopti × Giant",
  "Raise 1 seedling from each",
  "The chance that at least one is short, early and bristled is 95.2%.",
]

fn all_alike(count: Int) -> List<(Str, Int)> {
  [("short", 0), ("tall", count), ("early", count), ("late", 0), ("bristled", count), ("smooth", 0)]
}

fn after_the_first_season() -> BrowserTab {
  tab = open_with(mopti_and_giant())
  expect verdict(tab) == crossing
  tab.click("Record the first season")
  save_count(tab, all_alike(31))
  tab
}

test "once the first season is recorded, the advice is to self its seedlings" {
  expect verdict(after_the_first_season()) == selfing
}
