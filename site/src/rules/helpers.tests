// Short ways to fill a notebook in a test.
import ./notebook { Notebook, unsaved }
import ./records { Count, Family, Id, Origin, Parents, Plant }
import ./traits { Look, Looks }

pub fn add_plant(edit book: Notebook, looks: [Look], origin: Origin = :unknown) -> ignorable Id {
  add_named(edit book, "P{book.records.plants.size + 1}", looks, origin)
}

pub fn add_named(
  edit book: Notebook,
  name: Str,
  looks: [Look],
  origin: Origin = :unknown,
) -> ignorable Id {
  book.save_plant(Plant { id: unsaved, name, origin, looks: Looks(looks) })
}

pub fn add_family(
  edit book: Notebook,
  mother: Id,
  father: Id?,
  counts: [(Look, Count)],
) -> ignorable Id {
  parents = Parents { mother, father }
  book.save_family(Family { id: unsaved, parents, counts: with_zeros(counts) })
}

// Where a count gives one look of a trait, the other has 0.
pub fn with_zeros(counts: [(Look, Count)]) -> Map<Look, Count> {
  var filled = Map.of(counts, it => it)
  for (look, _) in counts { _ = filled.get_or_insert(look.other(), 0) }
  filled
}

pub fn offspring(mother: Id, father: Id?) -> Origin { :offspring(Parents { mother, father }) }
