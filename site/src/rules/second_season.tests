import json
import ./advice { Advice }
import ./chance { nat }
import ./examples { Example }
import ./helpers { add_family, add_named, family_of, make_unavailable, record_first_season }
import ./notebook { Notebook }
import ./plans { Choice, Plan }
import ./records { Count, Id }
import ./report { Question, report_on }

fn advice_for(book: Notebook) -> Advice {
  (records, second_season) = (book.records, book.second_season)
  report_on(Question { records, goal: book.current_goal(), second_season }).advice
}

fn summary(book: Notebook) -> Text {
  advised = advice_for(book)
  if advised.next is :second_season(it) {
    return "self {it.count} of {it.size}, for {it.chance.percent_text()}"
  }

  plan = advised.pick()?.plan else return "no sowing"
  "{plan.choice.mother} x {plan.choice.father} {plan.choice.route().name}, for {plan.chance.percent_text()}"
}

// Records the first season of the advised plan.
fn begin(edit book: Notebook, counts: [(Look, Count)]) -> ignorable Id {
  choice = advice_for(book).pick()?.plan.choice else panic("there's no plan")
  counted = family_of(choice.mother, choice.father, counts)
  record_first_season(edit book, choice.mother, choice.father, counted, aim: choice.aim())
  book.second_season?.family else panic("it has begun")
}

// In the trial plot, Amber is 6 and Pip is 7.
fn small_plot() -> Notebook {
  var book = Example.trial_plot.notebook()
  book.goal.room = 10
  book
}

fn with_bristled(bristled: Count) -> List<(Look, Count)> {
  [
    (:short, 5),
    (:tall, 5),
    (:early, 5),
    (:late, 5),
    (:bristled, bristled),
    (:smooth, 10 - bristled),
  ]
}

test "each scored look is as likely as its share of the count" {
  // 5/8 x 5/8 x 3/4 x the share that's bristled is 75/512 for five of them, and 15/512 for one.
  (bristled, advised): (Count, Text) = each(
    (5, "self 10 of 10, for 79.4%"),
    (1, "self 10 of 10, for 25.7%"),
    (0, "6 x 7 then_self, for 79.4%"),
  )

  var book = small_plot()
  expect summary(book) == "6 x 7 then_self, for 79.4%"
  begin(edit book, with_bristled(bristled))
  expect summary(book) == advised
}

test "a family has as many seedlings as its largest total, and she selfs no more than fit" {
  var book = small_plot()
  begin(edit book, [(:short, 1), (:tall, 1), (:early, 6), (:late, 6)])
  expect summary(book) == "self 10 of 12, for 79.4%"
  book.goal.room = 12
  expect summary(book) == "self 12 of 12, for 85.0%"
  book.goal.confidence = 50
  book.goal.room = 2
  expect summary(book) == "self 2 of 12, for 27.1%"
}

test "a plan for one season takes over if it reaches her confidence or has a higher chance" {
  var book = small_plot()
  family = begin(edit book, with_bristled(5))
  var with_star = copy book
  add_named(edit with_star, "Star", [:short, :early, :bristled], :kept(family))
  expect summary(with_star) == "9 x 9 direct, for 98.4%"

  // Amber x Pip has 1/8 in one season, which reaches 95% with 23, and 50% with 6.
  book.goal.confidence = 50
  expect summary(book) == "6 x 7 direct, for 55.1%"

  // With room for 2, Star falls short at 1 - (1/4)^2.
  with_star.goal.room = 2
  expect summary(with_star) == "9 x 9 direct, for 93.7%"
}

test "a plan for one season doesn't take over with a lower chance, or for fewer looks" {
  var book = small_plot()
  begin(edit book, with_bristled(5))
  for id in [1, 2, 3, 6, 7] { make_unavailable(edit book, id) }
  expect summary(book) == "self 10 of 10, for 79.4%"

  // This pure line is as likely to be tall as short.
  var long_shot = copy book
  line = add_named(edit long_shot, "Kayes", [:early, :bristled], :pure_line)
  expect summary(long_shot) == "self 10 of 10, for 79.4%"
  long_shot.goal.room = 4
  expect summary(long_shot) == "{line} x {line} direct, for 50.0%"

  // Selfing this one is a sure step toward short and early.
  selfed = add_named(edit book, "Souna", [:tall, :early, :smooth])
  add_family(edit book, selfed, selfed, [(:short, 1), (:tall, 3)])
  book.goal.room = 11
  expect summary(book) == "self 10 of 10, for 79.4%"
  book.end_second_season()
  expect summary(book) == "{selfed} x {selfed} direct, for 95.7%"
}

test "a chance that's higher by less than a whole percent is a tie, which the second season wins" {
  (per_mille, takes_over) = each((799, false), (800, true))
  var book = small_plot()
  plan = advice_for(book).pick()?.plan else panic("there's a plan")
  rival = Plan {
    ..plan,
    choice: Choice { ..plan.choice, scheme: :one_season },
    chance: Chance(nat(per_mille), nat(1000)),
  }

  begin(edit book, with_bristled(5))
  :second_season(begun) = advice_for(book).next else panic("it has a 79.4% chance")
  expect begun.gives_way_to(rival) == takes_over
}

test "a line or tests take over, and otherwise it counts what its plan counted" {
  var book = small_plot()
  book.goal.must_breed_true = true
  var for_looks = copy book
  begin(edit for_looks, with_bristled(5))
  expect summary(for_looks) == "self 10 of 10, for 79.4%"

  // Selfing Amber twice gives 3/8 for each gene, and 1 - (1 - 27/512)^16 is 0.5797.
  book.goal.room = 16
  expect summary(book) == "6 x 6 then_self, for 57.9%"
  begin(edit book, [(:short, 4), (:tall, 12), (:bristled, 12), (:smooth, 4)])
  expect summary(book) == "self 16 of 16, for 57.9%"

  add_named(
    edit book,
    "Star",
    [:short, :early, :bristled],
    each(records.Origin.pure_line, :unknown),
  )
  expect summary(book) == "no sowing"
}

test "it has no advice while the records conflict, or if a file names a family that isn't there" {
  var book = small_plot()
  begin(edit book, with_bristled(5))
  saved = json.encode(book).replace(`"family":8,"mother":6`, `"family":80,"mother":60`)
  expect summary(json.decode<Notebook>(saved)) == "6 x 7 then_self, for 79.4%"
  add_family(edit book, 2, 2, [(:tall, 1), (:short, 0)])
  expect summary(book) == "no sowing"
}

test "she's warned of a gene only if the seedlings are unlikely to have it too" {
  var book = small_plot()
  begin(edit book, with_bristled(5))
  for id in [2, 3, 6, 7] { make_unavailable(edit book, id) }
  add_family(edit book, 1, 1, [(:short, 0), (:tall, 20)])
  expect advice_for(book).unlikely.is_empty()
  book.end_second_season()
  expect advice_for(book).unlikely.map(it => it.look) == [:short]

  var doubtful = Example.doubtful_plant.notebook()
  doubtful.goal = Goal { target: Looks([:short]), room: 2 }
  begin(edit doubtful, [(:short, 0), (:tall, 10)])
  expect advice_for(doubtful).next is :second_season(_)
  expect advice_for(doubtful).unlikely.map(it => it.look) == [:short]
}
