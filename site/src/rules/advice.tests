import ./findings { infer }
import ./helpers { add_family, add_plant, offspring }
import ./notebook { Notebook }

fn advice(book: Notebook) -> Advice {
  advise(book.records, infer(book.records), book.current_goal())
}

fn summary(book: Notebook) -> Text {
  Pick { kind, choice } = advice(book).pick else return "nothing"
  "{kind.name}: {choice.mother} x {choice.father} {choice.route.name} for {choice.target.text()}"
}

fn two_lines() -> Notebook {
  var book = Notebook()
  add_plant(edit book, [:short, :early, :smooth], :pure_line)
  add_plant(edit book, [:tall, :late, :bristled], :pure_line)
  book
}

test "two pure lines take two seasons" {
  expect summary(two_lines()) == "reaches: 1 x 2 then_self for short, early and bristled"

  // Each seedling has 3 chances in 64, and (61/64)^n first falls to 5% at 63.
  expect advice(two_lines()).plans.map(plan => plan.count) == [63, none, none]
}

test "with their hybrid in hand, a backcross beats selfing it" {
  var book = two_lines()
  add_plant(edit book, [], offspring(1, 2))
  expect summary(book) == "reaches: 1 x 3 direct for short, early and bristled"
  expect advice(book).plans[..2].map(plan => (plan.choice.mother, plan.choice.father, plan.count))
    == [(1, 3, 23), (3, 3, 63)]
}

test "selfing wins a tie" {
  var book = Notebook()
  for _ in 0..2 {
    add_plant(edit book, [:short, :early, :bristled], :pure_line)
  }

  expect advice(book).plans.map(plan => plan.choice.is_selfing()) == [true, true, false]
}

test "a parent that may lack the gene makes a long shot, until a seedling shows it" {
  var book = Notebook()
  add_plant(edit book, [:tall, :early, :bristled])
  expect summary(book) == "long_shot: 1 x 1 direct for short, early and bristled"
  add_family(edit book, 1, 1, [(:tall, 5), (:short, 1)])
  expect summary(book) == "reaches: 1 x 1 direct for short, early and bristled"
}

test "looks that are spread over three lines are gathered in steps" {
  var book = Notebook()
  add_plant(edit book, [:short, :late, :smooth], :pure_line)
  add_plant(edit book, [:tall, :early, :smooth], :pure_line)
  add_plant(edit book, [:tall, :late, :bristled], :pure_line)
  expect summary(book) == "stepping_stone: 1 x 3 then_self for short and bristled"
  expect advice(book).missing.is_empty()
}

test "a gene that no available plant has is named" {
  var book = two_lines()
  book.save_plant(records.Plant { ..book.records.plants[1], is_available: false })
  expect summary(book) == "nothing"
  expect advice(book).missing == [:bristled]
}

test "there's no advice without a plant or a target" {
  expect summary(Notebook()) == "nothing"
  var book = two_lines()
  book.goal.target = Looks {}
  expect summary(book) == "nothing"
}

test "a long shot is advised while it's better than even, and a sure step after that" {
  var book = Notebook()
  add_plant(edit book, [:short, :late, :smooth], :pure_line)
  add_plant(edit book, [:tall, :late, :bristled])
  expect summary(book) == "long_shot: 1 x 2 then_self for short, early and bristled"

  // Four late seedlings take the chance that it carries early from 2/3 down to 81/209.
  add_family(edit book, 2, 2, [(:late, 4)])
  expect summary(book) == "stepping_stone: 1 x 2 then_self for short and bristled"
}

test "a kept seedling gets the same advice whether or not the looks that it must have are noted" (
  others: List<Looks>,
  seedling: Looks,
) {
  var book = Notebook()
  book.follow(Looks([:short, :early, :smooth, :gray]))
  book.goal = Goal { target: Looks([:short, :early, :bristled, :gray]), room: 20 }
  parent = add_plant(edit book, [])
  book.save_plant(records.Plant { ..book.records.plants[0], is_available: false })
  for looks in others.first_items(2) { add_plant(edit book, looks.all, :pure_line) }
  family = add_family(
    edit book,
    parent,
    none,
    seedling.all.map(look => (look, records.Count(2))),
  ) catch _ {
    return
  }

  var noted = copy book
  add_plant(edit book, [], :kept(family))
  add_plant(edit noted, seedling.all, :kept(family))
  expect summary(book) == summary(noted)
}
