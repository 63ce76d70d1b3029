import test_tabs { BrowserTab, css, wait }
import ../rules/examples { Example }
import ../rules/helpers { add_family, add_named, add_plant, make_unavailable, offspring }
import ../rules/notebook { Goal, Notebook, unsaved }
import ../rules/records { Count, Plant }
import ../rules/seedlings { Confidence, Room }
import ../rules/traits { Look, Looks }
import ./pages {
  open_page, open_to_breed_true, open_with, store_notebook, toggle_available, type_room, verdict,
}

with test_tabs

test "the trial plot's best cross is on target one time in eight" {
  tab = open_page()

  // 1 - (7/8)^23 is 0.9536, and 1 - (7/8)^22 is 0.9470.
  expect verdict(tab) == [
    "Cross Amber × Pip",
    "Raise 23 seedlings",
    "The chance that at least one is short, early and bristled is 95.3%.",
  ]
  expect pages.remarks(tab) == [
    "That's the fewest that reach 95%. With 22 it's 94.7%.",
    "A seedling that's on target won't breed true yet, since it also carries a hidden form.",
  ]
  expect tab.texts(css(".scene figcaption")) == ["Amber", "Pip", "Target"]
}

test "the count follows the confidence and the target, which last after a reload" {
  tab = open_page()
  tab.type("Confidence", "99")
  expect verdict(tab)[1] == "Raise 35 seedlings"
  tab.click("Bristles: either")
  tab.reload()
  expect verdict(tab) == [
    "Self-pollinate Pip",
    "Raise 1 seedling",
    "The chance that at least one is short and early is 100%.",
  ]
  expect pages.remarks(tab)
    == ["A seedling that's on target will breed true.", "Pip already looks like your target."]
}

test "two pure lines get a plan for two seasons" {
  tab = open_with(Example.two_lines.notebook())
  expect verdict(tab)[..2]
    == ["Cross Dwarf 23 × Awned Giant", "Raise 63 seedlings in the second season"]
  expect tab.texts(css(".seasons li")) == [
    "Next season. Raise one seedling. They'd all have the same genes for your target.",
    "The season after. Self it, and raise 63 seedlings. To record that season, keep the seedling that was selfed, and count its seed as its own family.",
  ]
  expect pages.remarks(tab)[1] == "A seedling that's on target has a 33.3% chance of breeding true."
}

test "a small bed is said to fall short, and a room that isn't a count is turned down" {
  tab = open_with(Example.two_lines.notebook())
  for room in ["40", "0", "2001", "lots", ""] {
    type_room(tab, room)
    expect verdict(tab)[1..] == [
      "Raise 40 seedlings in the second season",
      "The chance that at least one is short, early and bristled is 85.3%, which is short of your 95%.",
    ]
  }

  expect pages.remarks(tab)[0] == "That's all you have room for. It would take 63 to reach 95%."
}

test "a plant that may lack the gene gets a test, and no promise" {
  tab = open_with(Example.doubtful_plant.notebook())
  tab.click("Bristles: either")

  // Three tall seedlings leave 27/59 for a carrier, and 11 more show it with 1 - (3/4)^11.
  expect verdict(tab) == [
    "Self-pollinate Kano",
    "Raise 11 seedlings as a test",
    "The chance that at least one is short and early is 43.8%, which is short of your 95%.",
  ]
  expect pages.remarks(tab)[0]
    == "If the genes are there, 11 is the fewest that reach 95%. Finding none would make that less likely, but wouldn't rule it out."
  expect pages.remarks(tab)[1] == "A full bed of 200 would have a 45.7% chance."
  expect pages.remarks(tab)[2]
    == "This plant may not have all the genes needed, so however many you raise, the chance levels off at 45.7%."
}

test "a bed that's too small even for a test is filled, and is said to fall short" {
  tab = open_with(Example.doubtful_plant.notebook())
  tab.click("Bristles: either")
  type_room(tab, "2")

  // Two seasons give 3/8 for each seedling of a carrier, and 27/59 x (1 - (5/8)^2) is 0.2788.
  expect verdict(tab)[1..] == [
    "Raise 2 seedlings in each of two seasons",
    "The chance that at least one is short and early is 27.8%, which is short of your 95%.",
  ]
  expect pages.remarks(tab)[0] == "That's all you have room for, and even 2,000 wouldn't reach 95%."
  expect tab.texts(css(".kicker")) == ["Next season, your best try"]
}

test "three lines get a first step" {
  tab = open_with(Example.three_lines.notebook())
  expect tab.texts(css(".kicker")) == ["Next season, as a first step"]
  expect verdict(tab)[2] == "The chance that at least one is short and bristled is 95.5%."
  expect pages.remarks(tab)[0]
    == "Even with a full bed, no pairing has a fifty-fifty chance of your whole target, so this one leaves early for a later cross."
}

test "the page says why it has no advice" {
  expect verdict(open_with(Notebook()))[0] == "Start with your plants"

  var book = Example.two_lines.notebook()
  book.remove_plant(2)
  tab = open_with(book)
  expect verdict(tab)[0] == "These plants can't give your target"
  expect tab.is_visible(
    "No available plant carries bristled. You'll need to bring in one that does."
  )
  for trait in ["Height", "Flowering", "Bristles"] { tab.click("{trait}: either") }
  expect verdict(tab)[0] == "Choose a target"
}

test "a bed that just holds the count is enough" {
  tab = open_page()
  type_room(tab, "23")
  expect pages.remarks(tab)[0] == "That's the fewest that reach 95%. With 22 it's 94.7%."
}

test "a plant that's no longer available isn't offered as being on target" {
  tab = open_page()
  tab.click("Bristles: either")
  expect pages.remarks(tab).has("Pip already looks like your target.")
  toggle_available(tab, "Pip")
  expect not pages.remarks(tab).has("Pip already looks like your target.")
}

test "each available plant that looks like the target is named, and none leaves no advice" {
  var book = Notebook()
  for name in ["Ada", "Bea", "Cleo"] { add_named(edit book, name, [:short, :early, :bristled]) }
  make_unavailable(edit book, 3)
  tab = open_with(book)
  expect verdict(tab) == [
    "Cross Ada × Bea",
    "Raise 2 seedlings",
    "The chance that at least one is short, early and bristled is 97.2%.",
  ]
  expect pages.remarks(tab).last() == "Ada and Bea already look like your target."

  for id in [1, 2] { make_unavailable(edit book, id) }

  expect verdict(open_with(book))[0] == "No plant is available"
}

test "a first step isn't toward looks that a plant must have, though they aren't noted" {
  var book = Notebook()
  line = add_plant(edit book, [:short, :early, :smooth], :pure_line)
  make_unavailable(edit book, line)
  add_plant(edit book, [], offspring(line, line))
  tab = open_with(book)
  expect pages.readings(tab, "P2")[..2] == ["short, breeds true", "early, breeds true"]
  expect verdict(tab)[0] == "These plants can't give your target"

  tab.click("Bristles: either")
  expect pages.remarks(tab).has("P2 already looks like your target.")
}

test "a bed that's too small for a first step isn't blamed on the plants" {
  var book = Example.three_lines.notebook()
  book.goal.room = 14
  tab = open_with(book)
  expect verdict(tab) == [
    "Your target is more than two seasons away",
    "No pairing can give short, early and bristled millet within two seasons, and no first step toward it reaches 95% with room for 14. More room, or a lower confidence, may allow one.",
  ]

  type_room(tab, "15")
  pages.settle()
  expect tab.texts(css(".kicker")) == ["Next season, as a first step"]
}

test "the plants are said to be unable to give the target just when a wanted look is in none" {
  set_time_limit(120s)
  tab = open_page()
  for lines in 1..8 {
    // Each line has one of the wanted looks, and a bit of `lines` says whether it's there.
    var book = Example.three_lines.notebook()
    for at in 0..3 {
      if ((lines >> at) & 1) == 0 { book.remove_plant(at + 1) }
    }

    for room in [1, 14, 15, 200] {
      book.goal.room = Room(room)
      store_notebook(tab, book)
      pages.settle()
      is_advised = tab.count(css(".kicker")) == 1
      expect (verdict(tab)[0] == "These plants can't give your target")
        == (lines != 7 and not is_advised)
    }
  }
}

const own_seedlings_only = "This is only for these parents' own seedlings, and not the generation after. For that, keep the seedling that was selfed, and count its seed as its own family."

test "a plan for two seasons says which season its button records, and how to record the other" {
  tab = open_page()
  tab.click("Kano × Pip")
  pages.settle()
  expect tab.texts(css(".verdict .primary")) == ["Record the first season"]
  expect tab.texts(css(".seasons li"))[1]
    == "The season after. Self each, and raise one seedling from each. To record that season, keep the seedling that was selfed, and count its seed as its own family."
  for button in [
    "Record the first season",
    "Back to the advice",
    "Record what came up",
    "Add a count",
  ] {
    tab.click(button)
    pages.settle()
    if button == "Back to the advice" { continue }
    expect tab.is_visible(own_seedlings_only)
    tab.click("Cancel")
  }
}

fn expect_clear_seasons(tab: BrowserTab) {
  if verdict(tab)[1].contains("season") {
    expect tab.texts(css(".verdict .primary")) == ["Record the first season"]
    expect tab.texts(css(".seasons li"))[1].ends_with("count its seed as its own family.")
  } else {
    expect tab.texts(css(".verdict .primary")) == ["Record what came up"]
  }
}

test "whatever plan is in view, its button can't be taken for the second season's" {
  tab = open_with(each(Example.all).notebook())
  expect_clear_seasons(tab)
  for pairing in tab.texts(css("tbody .row-link")) {
    tab.click(pairing)
    expect_clear_seasons(tab)
  }
}

test "however the count's form is opened, it says whose seedlings it's for" {
  ways: List<List<Text>> = [
    ["Add a count"],
    ["Record what came up"],
    ["Counted offspring of Kano?"],
    ["More for Pip", "Count its offspring"],
    ["Edit the count for Mopti selfed"],
  ]

  tab = open_page()
  for button in each(ways) { tab.click(button) }
  expect tab.is_visible(own_seedlings_only)
}

// Kano's background is unknown, and selfing it gave this many tall seedlings and no short one.
fn kano_alone(tall: Count = 0) -> Notebook {
  var book = Notebook()
  kano =
    book.save_plant(Plant { id: unsaved, name: "Kano", looks: Looks([:tall, :early, :bristled]) })
  if tall > 0 { add_family(edit book, kano, kano, [(:tall, tall)]) }
  book
}

test "a test that leaves room to spare also gives a full bed's chance" {
  tab = open_with(kano_alone())
  tab.type("Confidence", "67")
  expect verdict(tab)[1..] == [
    "Raise 5 seedlings as a test",
    "The chance that at least one is short, early and bristled is 45.6%, which is short of your 67%.",
  ]
  expect pages.remarks(tab).has("A full bed of 200 would have a 66.6% chance.")

  tab.type("Confidence", "66")
  expect verdict(tab)[1..]
    == ["Raise 21 seedlings", "The chance that at least one is short, early and bristled is 66.0%."]
  expect not tab.has_text(css(".verdict"), "full bed")
}

type Few = Int where 0 <= it <= 16

// The table's chance is a full bed's wherever it has no count.
test "a plan that falls short never leaves out the chance that her whole bed has" (
  tall: Few,
  spare_room: Few,
  confidence: Confidence,
) {
  var book = kano_alone(tall)
  book.goal.confidence = confidence
  book.goal.room = 4 + spare_room
  tab = open_with(book)
  tab.click(css(".row-link"))  // The advice may be a first step, which the table doesn't have.
  pages.settle()
  [_, _, _, _, count, chance] = tab.texts(css("tbody td")) else panic("Kano has one pairing")
  is_unfilled = count == "–" and not verdict(tab)[1].starts_with("Raise {book.goal.room} ")
  expect tab.has_text(css(".verdict"), chance)
  expect pages.remarks(tab).filter(remark => remark.contains("full bed"))
    == if is_unfilled {
      ["A full bed of {book.goal.room} would have a {chance} chance."]
    } else {
      []
    }
}

// Only smooth is noted of this plant, and selfing it gave no tall or late seedling.
fn add_unnoted(
  edit book: Notebook,
  name: Str,
  short: Count,
  early: Count,
  is_available: Bool = true,
) {
  id = book.save_plant(Plant { id: unsaved, name, looks: Looks([:smooth]), is_available })
  add_family(edit book, id, id, [(:short, short), (:early, early)])
}

fn add_giant(edit book: Notebook) {
  looks = Looks([:tall, :late, :bristled])
  book.save_plant(Plant { id: unsaved, name: "Awned Giant", looks, origin: :pure_line })
}

fn with_sana(count: Count) -> Notebook {
  var book = Notebook()
  book.goal.room = 10
  add_unnoted(edit book, "Sana", count, count)
  add_giant(edit book)
  book
}

fn asked_first(tab: BrowserTab) -> List<Text> {
  tab.texts(css(".verdict > .look-first:first-child p"))
}

fn look_at(name: Str, percent: Str) -> Text {
  "Look at {name} first, and note its looks. It's {percent} likely to be short and early already, which would save you this step."
}

test "a first step toward looks that a plant almost surely has begins by asking her to look" {
  (count, asked): (Count, List<Text>) =
    each((6, [look_at("Sana", "99.9%")]), (4, [look_at("Sana", "98.4%")]), (3, []))

  tab = open_with(with_sana(count))
  expect verdict(tab)[0] == "Self-pollinate Sana"
  expect tab.texts(css(".kicker")) == ["Next season, as a first step"]
  expect asked_first(tab) == asked
}

test "once she has noted those looks, the advice moves on" {
  tab = open_with(with_sana(6))
  tab.click("Note how Sana looks")
  expect tab.value("What do you call it?") == "Sana"
  pages.describe(tab, "Sana", ["short", "early"])
  tab.click("Save")
  expect verdict(tab)[0] == "Cross Sana × Awned Giant" and verdict(tab)[2].contains(" is 38.1%, ")
  expect asked_first(tab).is_empty()
}

type Several = Int where 2 <= it <= 5
data Unnoted { short: Several, early: Several, is_available: Bool }

// A plant with n hidden seedlings and no others is pure at odds of 1 to 2 x (1/4)^n.
fn Unnoted.fraction(self) -> (Int, Int) {
  (short, early) = (4.pow(@short), 4.pow(@early))
  (short * early, (short + 2) * (early + 2))
}

test "she's asked to look at the likeliest plant just when it may well have a first step's looks" (
  plants: (Unnoted, Unnoted, Unnoted),
  confidence: Confidence,
) {
  set_time_limit(120s)
  var book = Notebook()
  book.goal = Goal { ..book.goal, confidence, room: 5 }
  var asked = List<Text>(), best = (0, 1)
  for at, plant in [plants.0, plants.1, plants.2] {
    add_unnoted(edit book, "S{at}", plant.short, plant.early, plant.is_available)
    (part, whole) = plant.fraction()
    if plant.is_available and 100 * part >= confidence * whole and part * best.1 > best.0 * whole {
      best = (part, whole)
      asked = [look_at("S{at}", "{100 * part / whole}.{1000 * part / whole % 10}%")]
    }
  }

  add_giant(edit book)
  tab = open_with(book)
  is_step = verdict(tab).any(line => line.contains("one is short and early is"))
  expect asked_first(tab) == if is_step { asked } else { [] }

  // It's part of the advice, and not of a pairing that she picks to compare.
  tab.click(css("tbody tr:first-child .row-link"))
  pages.settle()
  expect asked_first(tab).is_empty()
}

fn warnings(tab: BrowserTab) -> List<Text> { tab.texts(css(".counsel .warning")) }

fn unlikely(look: Str, name: Str, percent: Str) -> Text {
  "You'll probably need to bring in a plant that has the gene for {look}. The likeliest of yours to have it is {name}, at {percent}."
}

test "a gene that's very unlikely to be there gets a warning, and isn't said to be missing" {
  (tall, warned): (Count, List<Text>) = each(
    (12, []),
    (13, [unlikely("short", "Kano", "4.5%")]),
    (2000, [unlikely("short", "Kano", "<0.1%")]),
  )

  tab = open_with(kano_alone(tall))
  wait(1s)
  expect warnings(tab) == warned
  expect verdict(tab)[1] == "Raise 14 seedlings as a test"
}

data Selfed { seedlings: Several, is_pure: Bool, is_available: Bool }

// None of its seedlings was short. These counts leave from 7.8% to 3.4% for a hidden short, and
// from 33% to 0.7% for a dominant one.
fn Selfed.tall(self, is_short_hidden: Bool) -> Count {
  @seedlings + if is_short_hidden { 9 } else { -1 }
}

// Its chance of having the gene for short. It's a carrier at odds of 2 x (3/4)^n or 2 x (1/4)^n
// to 1.
fn Selfed.fraction(self, is_short_hidden: Bool) -> (Int, Int) {
  count = @tall(is_short_hidden)
  carrier = if @is_pure { 0 } else if is_short_hidden { 2 * 3.pow(count) } else { 2 }
  (carrier, carrier + 4.pow(count))
}

test "a gene is called missing only if no plant can have it, and unlikely if none has 5%" (
  plants: (Selfed, Selfed, Selfed),
  is_short_hidden: Bool,
) {
  set_time_limit(120s)
  var book = Notebook()
  book.follow(Looks([if is_short_hidden { Look.short } else { :tall }]))
  var name = "", best = (-1, 1)
  for plant in [plants.0, plants.1, plants.2] {
    id = add_plant(edit book, [], if plant.is_pure { :pure_line } else { :unknown })
    if not plant.is_available { make_unavailable(edit book, id) }
    add_family(edit book, id, id, [(:tall, plant.tall(is_short_hidden))])
    (part, whole) = plant.fraction(is_short_hidden)
    if plant.is_available and part * best.1 > best.0 * whole {
      (name, best) = ("P{book.records.plants.size}", (part, whole))
    }
  }

  (part, whole) = best
  expected: List<Text> = if name.is_empty() or 20 * part >= whole {
    []
  } else if part == 0 {
    ["No available plant carries short. You'll need to bring in one that does."]
  } else {
    [unlikely("short", name, "{100 * part / whole}.{1000 * part / whole % 10}%")]
  }

  expect warnings(open_with(book)) == expected
}

test "a gene that's missing and two that are unlikely each get their warning" {
  var book = Notebook()
  plant = add_plant(edit book, [:tall, :late, :smooth])
  add_family(edit book, plant, plant, [(:tall, 13), (:late, 14)])
  expect warnings(open_with(book)) == [
    "No available plant carries bristled. You'll need to bring in one that does.",
    unlikely("short", "P1", "4.5%"),
    unlikely("early", "P1", "3.4%"),
  ]
}

test "to breed true, the trial plot selfs Amber, and keeps all that look right" {
  tab = open_to_breed_true(Example.trial_plot.notebook())

  // 1 - (63/64)^191 is 0.9506, and 1 - (63/64)^190 is 0.9498.
  expect verdict(tab) == [
    "Self-pollinate Amber",
    "Raise 191 seedlings",
    "The chance that at least one is short, early and bristled, and breeds true, is 95.0%.",
  ]
  expect pages.remarks(tab) == [
    "That's the fewest that reach 95%. With 190 it's 94.9%.",
    "You can't tell by eye which breed true, so keep every seedling that looks right. Each has a 33.3% chance of breeding true.",
  ]
}

test "two pure lines give one that breeds true in the second season" {
  tab = open_to_breed_true(Example.two_lines.notebook())
  expect verdict(tab) == [
    "Cross Dwarf 23 × Awned Giant",
    "Raise 191 seedlings in the second season",
    "The chance that at least one is short, early and bristled, and breeds true, is 95.0%.",
  ]
  expect pages.remarks(tab)[1]
    .contains("keep every seedling that looks right in the second season.")
}

test "where only hidden looks are wanted, she can tell by eye which breed true" {
  var book = Example.two_lines.notebook()
  book.goal.target = Looks([:short, :early])
  make_unavailable(edit book, 1)
  add_plant(edit book, [], offspring(1, 2))
  tab = open_to_breed_true(book)
  expect verdict(tab)[..2] == ["Self-pollinate P3", "Raise 47 seedlings"]
  expect pages.remarks(tab)[1..] == ["A seedling that's on target will breed true."]
}
