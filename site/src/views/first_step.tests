// The page's advice while the whole target is out of reach, and it aims for a part.
import test_tabs { BrowserTab, css }
import ../rules/examples { Example }
import ../rules/helpers { add_family, add_plant, make_unavailable, offspring }
import ../rules/notebook { Goal, Notebook, unsaved }
import ../rules/records { Count, Plant }
import ../rules/seedlings { Confidence }
import ../rules/traits { Look, Looks }
import ./pages { open_with, verdict }

with test_tabs

test "three lines get a first step" {
  tab = open_with(Example.three_lines.notebook())
  expect tab.texts(css(".kicker")) == ["Next season, as a first step"]
  expect verdict(tab)[2] == "The chance that at least one is short and bristled is 95.5%."
  expect pages.remarks(tab)[0]
    == "Even with a full bed, no pairing has a fifty-fifty chance of your whole target, so this one leaves early for a later cross."
}

test "a first step isn't toward looks that a plant must have, though they aren't noted" {
  var book = Notebook()
  line = add_plant(edit book, [:short, :early, :smooth], :pure_line)
  make_unavailable(edit book, line)
  add_plant(edit book, [], offspring(line, line))
  tab = open_with(book)
  expect pages.readings(tab, "P2")[..2] == ["short, breeds true", "early, breeds true"]
  expect verdict(tab)[0] == "These plants can't give your target"

  tab.click("Bristles: either")
  expect pages.remarks(tab).has("P2 already looks like your target.")
}

// Only smooth is noted of this plant, and selfing it gave no tall or late seedling.
fn add_unnoted(
  edit book: Notebook,
  name: Str,
  short: Count,
  early: Count,
  is_available: Bool = true,
) {
  id = book.save_plant(Plant { id: unsaved, name, looks: Looks([:smooth]), is_available })
  add_family(edit book, id, id, [(:short, short), (:early, early)])
}

fn add_giant(edit book: Notebook) {
  looks = Looks([:tall, :late, :bristled])
  book.save_plant(Plant { id: unsaved, name: "Awned Giant", looks, origin: :pure_line })
}

fn with_sana(count: Count) -> Notebook {
  var book = Notebook()
  book.goal.room = 10
  add_unnoted(edit book, "Sana", count, count)
  add_giant(edit book)
  book
}

fn asked_first(tab: BrowserTab) -> List<Text> {
  tab.texts(css(".verdict > .look-first:first-child p"))
}

fn look_at(name: Str, percent: Str) -> Text {
  "Look at {name} first, and note its looks. It's {percent} likely to be short and early already, which would save you this step."
}

test "a first step toward looks that a plant almost surely has begins by asking her to look" {
  (count, asked): (Count, List<Text>) =
    each((6, [look_at("Sana", "99.9%")]), (4, [look_at("Sana", "98.4%")]), (3, []))

  tab = open_with(with_sana(count))
  expect verdict(tab)[0] == "Self-pollinate Sana"
  expect tab.texts(css(".kicker")) == ["Next season, as a first step"]
  expect asked_first(tab) == asked
}

test "once she has noted those looks, the advice moves on" {
  tab = open_with(with_sana(6))
  tab.click("Note how Sana looks")
  expect tab.value("What do you call it?") == "Sana"
  pages.describe(tab, "Sana", ["short", "early"])
  tab.click("Save")
  expect verdict(tab)[0] == "Cross Sana × Awned Giant" and verdict(tab)[2].contains(" is 38.1%, ")
  expect asked_first(tab).is_empty()
}

type Several = Int where 2 <= it <= 5
data Unnoted { short: Several, early: Several, is_available: Bool }

// A plant with n hidden seedlings and no others is pure at odds of 1 to 2 x (1/4)^n.
fn Unnoted.fraction(self) -> (Int, Int) {
  (short, early) = (4.pow(@short), 4.pow(@early))
  (short * early, (short + 2) * (early + 2))
}

test "she's asked to look at the likeliest plant just when it may well have a first step's looks" (
  plants: (Unnoted, Unnoted, Unnoted),
  confidence: Confidence,
) {
  set_time_limit(120s)
  var book = Notebook()
  book.goal = Goal { ..book.goal, confidence, room: 5 }
  var asked = List<Text>(), best = (0, 1)
  for at, plant in [plants.0, plants.1, plants.2] {
    add_unnoted(edit book, "S{at}", plant.short, plant.early, plant.is_available)
    (part, whole) = plant.fraction()
    if plant.is_available and 100 * part >= confidence * whole and part * best.1 > best.0 * whole {
      best = (part, whole)
      asked = [look_at("S{at}", "{100 * part / whole}.{1000 * part / whole % 10}%")]
    }
  }

  add_giant(edit book)
  tab = open_with(book)
  is_step = verdict(tab).any(line => line.contains("one is short and early is"))
  expect asked_first(tab) == if is_step { asked } else { [] }

  // It's part of the advice, and not of a pairing that she picks to compare.
  tab.click(css("tbody tr:first-child .row-link"))
  pages.settle()
  expect asked_first(tab).is_empty()
}
