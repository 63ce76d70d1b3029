import ./helpers { add_family, add_plant, family_of, offspring, record_first_season }
import ./notebook { Notebook }
import ./records { Count, Plant }
import ./seedlings { Confidence }
import ./traits { Look, Looks }

type Few = Int where 0 <= it <= 4
type Bed = Int where 1 <= it <= 70

// Plants and families are picked by their position, going round if there are too few.
type Step =
  | add(looks: Looks, is_pure: Bool)
  | count(mother: Few, father: Few?, look: Look, with_it: Few, without_it: Few)
  | begin(mother: Few, father: Few, look: Look, with_it: Few, without_it: Few)
  | mark_done
  | keep(family: Few, look: Look?)
  | give_parents(plant: Few, mother: Few, father: Few?)
  | rest_or_return(plant: Few)
  | remove(plant: Few)
  | follow(Looks)
  | want(Looks)
  | flip_the_switch
  | be_sure(Confidence)
  | make_room(Bed)
  | lose_seeds(Survival)
  | compare(Few, Few)

fn plant_at(book: Notebook, at: Few) -> Plant { book.records.plants[at % book.records.plants.size] }

// The notebook always has from one plant to five.
fn apply(edit book: Notebook, step: Step) {
  (size, families) = (book.records.plants.size, book.records.families.map(it => it.id))
  match step {
    :add(looks, is_pure) if size < 5 =>
      add_plant(edit book, looks.all, if is_pure { :pure_line } else { :unknown })
    :count(mother, father, look, with_it, without_it) => {
      (her, him) = (plant_at(book, mother).id, father.map(at => plant_at(book, at).id))
      add_family(edit book, her, him, [(look, Count(with_it)), (look.other(), Count(without_it))])
    }
    :begin(her, him, look, with_it, without_it) => {
      (mother, father) = (plant_at(book, her).id, plant_at(book, him).id)
      counted =
        family_of(mother, father, [(look, Count(with_it)), (look.other(), Count(without_it))])
      record_first_season(edit book, mother, father, counted)
    }
    :mark_done => book.end_second_season()
    :keep(at, look) if size < 5 and not families.is_empty() =>
      add_plant(edit book, [look].filter_map(it => it), :kept(families[at % families.size]))
    :give_parents(at, mother, father) => {
      origin = offspring(plant_at(book, mother).id, father.map(his => plant_at(book, his).id))
      book.save_plant(Plant { ..plant_at(book, at), origin })
    }
    :rest_or_return(at) => book.save_plant(Plant {
      ..plant_at(book, at),
      is_available: not plant_at(book, at).is_available,
    })
    :remove(at) if size > 1 => book.remove_plant(plant_at(book, at).id)
    :follow(genes) => book.follow(genes)
    :want(target) => book.goal.target = target
    :flip_the_switch => book.goal.must_breed_true = not book.goal.must_breed_true
    :be_sure(confidence) => book.goal.confidence = confidence
    :make_room(room) => book.goal.room = room
    :lose_seeds(survival) => book.goal.survival = survival
    else => {}
  }
}

fn question_of(book: Notebook) -> Question {
  Question { records: book.records, goal: book.current_goal(), second_season: book.second_season }
}

// The proofs are about calls that return, so this also looks for a notebook that gets no answer.
test "after any change, a report that reuses the last is the same as a fresh one" (
  steps: List<Step>,
) {
  var book = Notebook()
  add_plant(edit book, [:short, :early, :smooth], :pure_line)
  add_plant(edit book, [:tall, :bristled])
  var last = report_on(question_of(book))
  for step in steps.first_items(8) {
    apply(edit book, step) catch _ { continue }
    compared = if step is :compare(a, b) {
      (plant_at(book, a).id, plant_at(book, b).id)
    } else {
      none
    }

    question = Question { ..question_of(book), compared }
    last = report_on(question, last)
    expect last == report_on(question)
    expect last.advice.pick() is none or last.outlook() is not none

    // The headline and the table are worked out apart, and have to agree.
    shown = last.outlook() else continue
    row = last.advice.plans.first_where(plan => plan.choice == shown.choice) else continue
    expect row.count == if shown.sowing is :enough(count) { count } else { none }
  }
}

test "losses change no card and no advice, and never leave fewer seeds than seedlings" (
  steps: List<Step>,
  survival: Survival,
  must_breed_true: Bool,
) {
  var book = Notebook()
  book.goal.must_breed_true = must_breed_true
  add_plant(edit book, [:short, :early, :smooth], :pure_line)
  add_plant(edit book, [:short, :early, :bristled])
  for step in steps.first_items(8) {
    apply(edit book, step) catch _ {}
  }

  goal = book.current_goal()
  whole = report_on(Question { ..question_of(book), goal: Goal { ..goal, survival: 100 } })
  lossy = report_on(Question { ..question_of(book), goal: Goal { ..goal, survival } })
  expect lossy.findings == whole.findings and lossy.advice == whole.advice
  expect lossy.outlook().map(it => Outlook { ..it, seeds: none }) == whole.outlook()
  if whole.in_view is :tests(sown, _) { expect sown.all(it => it.seeds is none) }
  if lossy.outlook() is some(it) and it.seeds is some(seeds) { expect seeds.count >= it.count }
  if lossy.in_view is :tests(sown, _) and survival < 100 {
    for it in sown { expect it.seeds is some(seeds) and seeds >= it.test.count }
  }
}
