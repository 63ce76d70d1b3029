import test_tabs { BrowserTab, css, wait }
import ../rules/helpers { add_family, add_plant, make_unavailable }
import ../rules/notebook { Notebook }
import ../rules/records { Count }
import ../rules/traits { Look, Looks }
import ./notebooks { kano_alone }
import ./pages { open_with, verdict }

with test_tabs

fn warnings(tab: BrowserTab) -> List<Text> { tab.texts(css(".counsel .warning")) }

fn unlikely(look: Str, name: Str, percent: Str) -> Text {
  "You'll probably need to bring in a plant that has the gene for {look}. The likeliest of yours to have it is {name}, at {percent}."
}

test "a gene that's very unlikely to be there gets a warning, and isn't said to be missing" {
  (tall, warned): (Count, List<Text>) = each(
    (12, []),
    (13, [unlikely("short", "Kano", "4.5%")]),
    (2000, [unlikely("short", "Kano", "<0.1%")]),
  )

  tab = open_with(kano_alone(tall))
  wait(1s)
  expect warnings(tab) == warned
  expect verdict(tab)[1] == "Raise 14 seedlings as a test"
}

type Several = Int where 2 <= it <= 5
data Selfed { seedlings: Several, is_pure: Bool, is_available: Bool }

// None of its seedlings was short. These counts leave from 7.8% to 3.4% for a hidden short, and
// from 33% to 0.7% for a dominant one.
fn Selfed.tall(self, is_short_hidden: Bool) -> Count {
  @seedlings + if is_short_hidden { 9 } else { -1 }
}

// Its chance of having the gene for short. It's a carrier at odds of 2 x (3/4)^n or 2 x (1/4)^n
// to 1.
fn Selfed.fraction(self, is_short_hidden: Bool) -> (Int, Int) {
  count = @tall(is_short_hidden)
  carrier = if @is_pure { 0 } else if is_short_hidden { 2 * 3.pow(count) } else { 2 }
  (carrier, carrier + 4.pow(count))
}

test "a gene is called missing only if no plant can have it, and unlikely if none has 5%" (
  plants: (Selfed, Selfed, Selfed),
  is_short_hidden: Bool,
) {
  set_time_limit(120s)
  var book = Notebook()
  book.follow(Looks([if is_short_hidden { Look.short } else { :tall }]))
  var name = "", best = (-1, 1)
  for plant in [plants.0, plants.1, plants.2] {
    id = add_plant(edit book, [], if plant.is_pure { :pure_line } else { :unknown })
    if not plant.is_available { make_unavailable(edit book, id) }
    add_family(edit book, id, id, [(:tall, plant.tall(is_short_hidden))])
    (part, whole) = plant.fraction(is_short_hidden)
    if plant.is_available and part * best.1 > best.0 * whole {
      (name, best) = ("P{book.records.plants.size}", (part, whole))
    }
  }

  (part, whole) = best
  expected: List<Text> = if name.is_empty() or 20 * part >= whole {
    []
  } else if part == 0 {
    ["No available plant carries short. You'll need to bring in one that does."]
  } else {
    [unlikely("short", name, "{100 * part / whole}.{1000 * part / whole % 10}%")]
  }

  expect warnings(open_with(book)) == expected
}

test "a gene that's missing and two that are unlikely each get their warning" {
  var book = Notebook()
  plant = add_plant(edit book, [:tall, :late, :smooth])
  add_family(edit book, plant, plant, [(:tall, 13), (:late, 14)])
  expect warnings(open_with(book)) == [
    "No available plant carries bristled. You'll need to bring in one that does.",
    unlikely("short", "P1", "4.5%"),
    unlikely("early", "P1", "3.4%"),
  ]
}
