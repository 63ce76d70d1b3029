// Short ways to fill a notebook in a test, or to make a prospect.
import ./chance { nat }
import ./notebook { Notebook, SecondSeason, unsaved }
import ./records { Count, Family, Id, Origin, Parents, Plant }
import ./seedlings { Case, Prospect }
import ./traits { Aim, Look, Looks }

pub fn add_plant(edit book: Notebook, looks: [Look], origin: Origin = :unknown) -> ignorable Id {
  add_named(edit book, "P{book.records.plants.size + 1}", looks, origin)
}

pub fn add_named(
  edit book: Notebook,
  name: Str,
  looks: [Look],
  origin: Origin = :unknown,
) -> ignorable Id {
  book.save_plant(Plant { id: unsaved, name, origin, looks: Looks(looks) })
}

pub fn make_unavailable(edit book: Notebook, id: Id) {
  plant = book.records.plant(id) else panic("there's no such plant")
  book.save_plant(Plant { ..plant, is_available: false })
}

pub fn add_family(
  edit book: Notebook,
  mother: Id,
  father: Id?,
  counts: [(Look, Count)],
) -> ignorable Id {
  book.save_family(family_of(mother, father, counts))
}

// Records the first season of a plan to pair these two. It's for her whole goal, unless it has an
// aim.
pub fn record_first_season(
  edit book: Notebook,
  mother: Id,
  father: Id,
  counted: Family,
  aim: Aim? = none,
) {
  wanted = book.current_goal().aim()
  book.save_first_season(counted, SecondSeason {
    family: unsaved,
    mother,
    father,
    aim: aim else wanted,
    wanted,
  })
}

// Where a count gives one look of a trait, the other has 0.
pub fn family_of(mother: Id, father: Id?, counts: [(Look, Count)]) -> Family {
  var filled = Map.of(counts, it => it)
  for (look, _) in counts { _ = filled.get_or_insert(look.other(), 0) }
  Family { id: unsaved, parents: Parents { mother, father }, counts: filled }
}

pub fn offspring(mother: Id, father: Id?) -> Origin { :offspring(Parents { mother, father }) }

// Each case is a weight, and how many seedlings in `out_of` are on target.
pub fn prospect_with(out_of: Size, cases: [(Size, Size)]) -> Prospect {
  Prospect { cases: cases.map(((weight, hits)) => Case { weight: nat(weight), hits }), out_of }
}
