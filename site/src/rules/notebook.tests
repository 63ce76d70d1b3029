import ./helpers { family_of, record_first_season }
import ./records { Count, Origin, Parents, Problem }
import ./traits { Look, Trait }

fn plant(name: Str, origin: Origin = :unknown, looks: [Look] = []) -> Plant {
  Plant { id: unsaved, name, origin, looks: Looks(looks) }
}

test "a plant needs a name of its own" {
  var notebook = Notebook()
  notebook.save_plant(plant("Kano"))
  expect notebook.save_plant(plant("KANO")) fails Problem.name_taken("KANO")
  expect notebook.save_plant(plant(" ")) fails Problem.bad_name
  expect notebook.records.plants.size == 1
}

test "a plant can't be its own ancestor, even by way of a counted family" {
  var notebook = Notebook()
  first = notebook.save_plant(plant("First"))
  second = notebook.save_plant(plant("Second", :offspring(Parents { mother: first, father: none })))
  counted = notebook.save_family(family_of(second, second, [(:tall, 3)]))
  expect notebook.records.generations() == [0, 1]
  expect notebook.save_plant(Plant {
    ..plant("First", :kept(counted)),
    id: first,
  }) fails Problem.own_ancestor
}

test "no more seedlings can be kept than were counted" {
  var notebook = Notebook()
  parent = notebook.save_plant(plant("Parent"))
  counted = notebook.save_family(family_of(parent, parent, [(:tall, 3), (:short, 1)]))
  notebook.save_plant(plant("A", :kept(counted), [:short, :early]))
  expect notebook.save_plant(plant("B", :kept(counted), [:short])) fails Problem.kept_too_many(
    :short
  )
  expect notebook.save_family(Family {
    ..family_of(parent, parent, [(:tall, 3)]),
    id: counted,
  }) fails Problem.kept_too_many(:short)
}

test "a removed plant takes its families, and its offspring keep their other parent" {
  var notebook = Notebook()
  mother = notebook.save_plant(plant("Mother"))
  father = notebook.save_plant(plant("Father"))
  counted = notebook.save_family(family_of(mother, father, [(:tall, 3)]))
  child = notebook.save_plant(plant("Child", :kept(counted)))
  notebook.remove_plant(mother)
  expect notebook.records.families.is_empty()
  expect notebook.records.plant(child)?.origin
    == Origin.offspring(Parents { mother: father, father: none })
}

test "the notebook holds twenty plants" {
  var notebook = Notebook()
  for number in 1..=20 { notebook.save_plant(plant("P{number}")) }
  expect notebook.save_plant(plant("P21")) fails Problem.too_many_plants
}

test "a saved notebook that names a missing parent isn't read" {
  var notebook = Notebook()
  notebook.save_family(family_of(notebook.save_plant(plant("Parent")), none, [(:tall, 3)]))
  saved = json.encode(notebook)
  expect json.try_decode<Notebook>(saved) == notebook
  expect json.try_decode<Notebook>(saved.replace(`"mother":1`, `"mother":9`)) is none
}

type Few = Int where 0 <= it <= 5

type Step =
  | save_offspring(id: Few, mother: Few, father: Few?)
  | save_kept(id: Few, family: Few, look: Look)
  | save_founder(id: Few)
  | save_family(id: Few, mother: Few, father: Few?, look: Look)
  | remove_plant(Few)
  | remove_family(Few)

fn Notebook.apply(edit self, step: Step, name: Str) {
  match step {
    :save_founder(id) => @save_plant(Plant { ..plant(name), id })
    :save_offspring(id, mother, father) =>
      @save_plant(Plant { ..plant(name, :offspring(Parents { mother, father })), id })
    :save_kept(id, from, look) => @save_plant(Plant { ..plant(name, :kept(from), [look]), id })
    :save_family(id, mother, father, look) =>
      @save_family(Family { ..family_of(mother, father, [(look, 1)]), id })
    :remove_plant(id) => @remove_plant(id)
    :remove_family(id) => @remove_family(id)
  }
}

test "after any changes, anything can be removed and the notebook reads back" (steps: List<Step>) {
  var notebook = Notebook()
  notebook.save_plant(plant("First"))
  for number, step in steps {
    notebook.apply(step, "P{number}") catch _ {}
  }

  expect json.try_decode<Notebook>(json.encode(notebook)) == notebook
}

type SeasonStep = keep(look: Look?) | recount(counts: List<(Look, Few)>) | remove_last

test "a change is refused just when the kept seedlings can't be among those counted" (
  steps: List<SeasonStep>,
) {
  var notebook = Notebook()
  parent = notebook.save_plant(plant("Parent"))
  id = notebook.save_family(family_of(parent, parent, [(:tall, 1), (:gray, 2)]))
  for number, step in steps.first_items(15) {
    var (counted, kept) = (notebook.records.families[0], notebook.records.plants[1..].list())
    var is_saved = true
    match step {
      :keep(look) => {
        kept.push(plant("P{number}", :kept(id), [look].filter_map(it => it)))
        _ = notebook.save_plant(kept[kept.size - 1]) catch _ { is_saved = false }
      }
      :recount(counts) => {
        counted = Family {
          ..family_of(parent, parent, counts.map(((look, n)) => (look, Count(n)))),
          id,
        }

        _ = notebook.save_family(counted) catch _ { is_saved = false }
      }
      :remove_last => notebook.remove_plant(kept.pop()?.id else continue)
    }

    scored = Trait.all.filter(trait => counted.scored(trait) > 0)
    expect is_saved == (not scored.is_empty() and scored.all(it => are_among(kept, counted, it)))
  }
}

// Whether the seedlings can be given looks that agree with what's noted, and that the count has.
fn are_among(kept: [Plant], counted: Family, trait: Trait) -> Bool {
  (first, second) = trait.looks
  fewest = kept.count(it => it.looks.has(first))
  most = kept.count(it => not it.looks.has(second))
  for with_first in fewest..=most {
    if with_first <= counted.count(first) and kept.size - with_first <= counted.count(second) {
      return true
    }
  }

  false
}

test "a new plant doesn't replace one that a file numbered 0" {
  var written = Notebook()
  written.save_plant(plant("First"))
  saved = json.encode(written).replace(`"id":1`, `"id":0`)
  var notebook = json.decode<Notebook>(saved)
  notebook.save_plant(plant("Second"))
  expect notebook.records.plants.map(it => it.name) == ["First", "Second"]
}

test "a notebook that was saved before the switch to breed true opens with it off" {
  saved = `{"records":{"genes":{"all":["short"]}},"goal":{"target":{"all":["tall"]},"confidence":90,"room":40},"next_id":1}`
  expect json.decode<Notebook>(saved).goal
    == Goal { target: Looks([:tall]), confidence: 90, room: 40, must_breed_true: false }
}

// Family 4 is the first season of a plan to cross plants 1 and 2.
fn with_a_second_season() -> Notebook {
  var notebook = Notebook()
  for name in ["A", "B", "C"] { notebook.save_plant(plant(name)) }
  record_first_season(edit notebook, 1, 2, family_of(1, 2, [(:tall, 3)]))
  notebook
}

test "a first season takes the last one's place, but only if it has the plan's parents" {
  (mother, father, started): (Id, Id?, Id) =
    each((1, 2, 5), (2, 1, 5), (1, 1, 4), (1, 3, 4), (1, none, 4))
  var notebook = with_a_second_season()
  record_first_season(edit notebook, 1, 2, family_of(mother, father, [(:tall, 3)]))
  expect notebook.second_season?.family == started and notebook.records.families.size == 2
}

test "a second season lasts until its family is removed or given other parents" (
  steps: List<Step>,
) {
  var notebook = with_a_second_season(), has_ended = false
  for number, step in steps {
    notebook.apply(step, "P{number}") catch _ { continue }
    has_ended = has_ended or match step {
      :remove_family(id) => id == 4
      :remove_plant(id) => id == 1 or id == 2
      :save_family(4, 1, some(2), _) | :save_family(4, 2, some(1), _) => false
      :save_family(id, _, _, _) => id == 4
      else => false
    }

    expect (notebook.second_season is none) == has_ended
  }

  expect json.try_decode<Notebook>(json.encode(notebook)) == notebook
}

test "a saved room, share or count opens just when it's in the range that it has always had" {
  (field, low, high) = each(("room", 1, 2000), ("share", 10, 100), ("count", 0, 2000))
  number = each(low - 1, low, high, high + 1)
  saved = [
    `{"records":{"genes":{"all":["short"]},"plants":[{"id":1,"name":"Ash"}],"families":[`,
    `{"id":2,"parents":{"mother":1,"father":1},"counts":[["short",1],["tall",<count>]]}]},`,
    `"goal":{"target":{"all":[]},"room":<room>,"survival":<share>},"next_id":3}`,
  ].join("")

  var text = saved.replace("<{field}>", "{number}")
  for other in ["room", "share", "count"] { text = text.replace("<{other}>", "50") }
  expect (json.try_decode<Notebook>(text) is not none) == (low <= number <= high)
}
