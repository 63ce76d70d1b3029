import ./findings { infer }
import ./helpers { add_family, add_plant, make_unavailable }
import ./notebook { Notebook }
import ./offspring { Route, is_uniform }
import ./plans { Choice, plan_for }
import ./seedlings
import ./traits { Looks }

fn advice(book: Notebook) -> Advice {
  advise(book.records, infer(book.records), book.current_goal())
}

fn summary(book: Notebook) -> Text {
  Pick { kind, plan } = advice(book).pick() else return "nothing"
  choice = plan.choice
  name = match kind {
    :reaches => "reaches"
    :stepping_stone(_) => "stepping_stone"
    :long_shot => "long_shot"
  }

  "{name}: {choice.mother} x {choice.father} {choice.route().name} for {choice.target.text()}"
}

fn two_lines() -> Notebook {
  var book = Notebook()
  add_plant(edit book, [:short, :early, :smooth], :pure_line)
  add_plant(edit book, [:tall, :late, :bristled], :pure_line)
  book
}

test "two pure lines take two seasons" {
  expect summary(two_lines()) == "reaches: 1 x 2 then_self for short, early and bristled"

  // Each seedling has 3 chances in 64, and (61/64)^n first falls to 5% at 63.
  expect advice(two_lines()).plans.map(plan => plan.count) == [63, none, none]
}

test "with their hybrid in hand, a backcross beats selfing it" {
  var book = two_lines()
  add_plant(edit book, [], helpers.offspring(1, 2))
  expect summary(book) == "reaches: 1 x 3 direct for short, early and bristled"
  expect advice(book).plans[..2].map(plan => (plan.choice.mother, plan.choice.father, plan.count))
    == [(1, 3, 23), (3, 3, 63)]
}

test "selfing wins a tie" {
  var book = Notebook()
  for _ in 0..2 {
    add_plant(edit book, [:short, :early, :bristled], :pure_line)
  }

  expect advice(book).plans.map(plan => plan.choice.is_selfing()) == [true, true, false]
}

test "a parent that may lack the gene makes a long shot, until a seedling shows it" {
  var book = Notebook()
  add_plant(edit book, [:tall, :early, :bristled])
  expect summary(book) == "long_shot: 1 x 1 direct for short, early and bristled"
  add_family(edit book, 1, 1, [(:tall, 5), (:short, 1)])
  expect summary(book) == "reaches: 1 x 1 direct for short, early and bristled"
}

test "looks that are spread over three lines are gathered in steps" {
  var book = Notebook()
  add_plant(edit book, [:short, :late, :smooth], :pure_line)
  add_plant(edit book, [:tall, :early, :smooth], :pure_line)
  add_plant(edit book, [:tall, :late, :bristled], :pure_line)
  expect summary(book) == "stepping_stone: 1 x 3 then_self for short and bristled"
  expect advice(book).missing.is_empty()
}

test "a gene that no available plant has is named" {
  var book = two_lines()
  make_unavailable(edit book, 2)
  expect summary(book) == "nothing"
  expect advice(book).missing == [:bristled]
}

test "a gene isn't called missing because the largest family didn't show it" {
  var book = Notebook()
  plant = add_plant(edit book, [:tall, :early, :bristled])
  add_family(edit book, plant, plant, [(:tall, 2000)])
  expect advice(book).missing.is_empty()
  expect summary(book) == "long_shot: 1 x 1 direct for short, early and bristled"

  book.save_plant(records.Plant { ..book.records.plants[0], origin: :pure_line })
  expect advice(book).missing == [:short]
}

test "there's no advice without a plant or a target" {
  expect summary(Notebook()) == "nothing"
  var book = two_lines()
  book.goal.target = Looks {}
  expect summary(book) == "nothing"
}

test "a long shot is advised while it's better than even, and a sure step after that" {
  var book = Notebook()
  add_plant(edit book, [:short, :late, :smooth], :pure_line)
  add_plant(edit book, [:tall, :late, :bristled])
  expect summary(book) == "long_shot: 1 x 2 then_self for short, early and bristled"

  // Four late seedlings take the chance that it carries early from 2/3 down to 81/209.
  add_family(edit book, 2, 2, [(:late, 4)])
  expect summary(book) == "stepping_stone: 1 x 2 then_self for short and bristled"
}

test "a kept seedling gets the same advice whether or not the looks that it must have are noted" (
  others: List<Looks>,
  seedling: Looks,
) {
  var book = Notebook()
  book.follow(Looks([:short, :early, :smooth, :gray]))
  book.goal = Goal { target: Looks([:short, :early, :bristled, :gray]), room: 20 }
  parent = add_plant(edit book, [])
  make_unavailable(edit book, parent)
  for looks in others.first_items(2) { add_plant(edit book, looks.all, :pure_line) }
  family = add_family(
    edit book,
    parent,
    none,
    seedling.all.map(look => (look, records.Count(2))),
  ) catch _ {
    return
  }

  var noted = copy book
  add_plant(edit book, [], :kept(family))
  add_plant(edit noted, seedling.all, :kept(family))
  expect summary(book) == summary(noted)
}

// Pure lines with four genes. Each has these of the wanted looks, and the other look of the rest.
fn lines_with(lines: [List<Look>], room: seedlings.Room) -> Notebook {
  var book = Notebook()
  wanted = Looks([:short, :early, :bristled, :gray])
  book.follow(Looks([:short, :early, :smooth, :gray]))
  book.goal = Goal { target: wanted, room }
  for line in lines {
    looks = wanted.all.map(look => if line.has(look) { look } else { look.other() })
    add_plant(edit book, looks, :pure_line)
  }

  book
}

test "a first step gathers three looks if there's room, and else two that no plant has" {
  lines: List<List<Look>> = [[:short, :early], [:bristled], [:gray]]
  expect summary(lines_with(lines, 63))
    == "stepping_stone: 1 x 2 then_self for short, early and bristled"
  expect summary(lines_with(lines, 62)) == "stepping_stone: 1 x 2 then_self for short and bristled"
  expect summary(lines_with(lines, 14)) == "nothing"
}

test "looks that only a plant on record has are still worth a step" {
  var book = lines_with([[:short, :early], [:short], [:early]], 200)
  expect summary(book) == "nothing"
  make_unavailable(edit book, 1)
  expect summary(book) == "stepping_stone: 2 x 3 then_self for short and early"
}

type Bed = Int where 10 <= it <= 70

test "a first step has the most new looks that any sure plan has, and then is the quickest" (
  lines: ((Look, Look), (Look, Look), (Look, Look)),
  room: Bed,
) {
  // No line is gray, so the whole target is out of reach.
  drawn = [lines.0, lines.1, lines.2].map(((a, b)) => [a, b].filter(look => look != :gray))
  book = lines_with(drawn + [[:bristled]], room)
  (wanted, findings) = (book.goal.target.all, infer(book.records))
  var steps = List<((Int, Int, Int), Choice)>()
  for bits in 1..15 {
    target = Looks(wanted.filter(look => ((bits >> Int(look.trait())) & 1) == 1))
    if target.all.size < 2 or book.records.plants.any(it => it.looks.includes(target)) { continue }
    for pairing in findings.pairings {
      for route in Route.all {
        plan = plan_for(pairing, route, Goal { target, room })
        count = plan.count else continue
        first = if route == :direct { 0 } else if is_uniform(pairing, target) { 1 } else { count }
        steps.push(((-target.all.size, route.seasons, first + count), plan.choice))
      }
    }
  }

  advised = advice(book).pick()?.plan.choice
  expect (advised is none) == steps.is_empty()
  expect steps.first_where(it => it.1 == advised).map(it => it.0) == steps.map(it => it.0).min()
}

test "a seedling that breeds true is rarer than one that looks right" {
  var book = two_lines()
  book.goal.must_breed_true = true

  // Each seedling has 1 chance in 64, and (63/64)^n first falls to 5% at 191.
  expect advice(book).plans.map(plan => plan.count) == [191, none, none]
  expect advice(book).plans[0].per_seedling.fraction_text() == "1/64"
}
