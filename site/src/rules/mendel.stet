// How one gene passes from two parents to a seedling. A plant has two copies of the gene and hands
// on one of them at random. The hidden form shows only in a plant that has two copies of it.

pub type Makeup = pure_dominant | carrier | pure_hidden

// A chance out of four, as in the cells of a Punnett square.
pub type Quarters = Int where 0 <= it <= 4

pub fn Makeup.hidden_copies(self) -> Int {
  match self {
    :pure_dominant => 0
    :carrier => 1
    :pure_hidden => 2
  }
}

// The makeup that breeds true for the hidden look, or else for the dominant one.
pub fn pure_makeup(is_hidden: Bool) -> Makeup {
  claim result.hidden_copies() == if is_hidden { 2 } else { 0 }

  if is_hidden { :pure_hidden } else { :pure_dominant }
}

// Mendel's rule, which the arithmetic below is held to: each of the mother's two copies meets each
// of the father's, and the four seedlings are equally likely.
pub spec fn punnett_square(mother: Makeup, father: Makeup) -> [Makeup] {
  (eggs, pollen) = (mother.copies(), father.copies())
  [
    joined(eggs.0, pollen.0),
    joined(eggs.0, pollen.1),
    joined(eggs.1, pollen.0),
    joined(eggs.1, pollen.1),
  ]
}

// Whether each copy is the hidden form.
spec fn Makeup.copies(self) -> (Bool, Bool) {
  match self {
    :pure_dominant => (false, false)
    :carrier => (false, true)
    :pure_hidden => (true, true)
  }
}

spec fn joined(egg: Bool, pollen: Bool) -> Makeup {
  if egg and pollen { :pure_hidden } else if egg or pollen { :carrier } else { :pure_dominant }
}

// How many cells of the square show the hidden form, or else the dominant one.
pub spec fn cells_showing(mother: Makeup, father: Makeup, is_hidden: Bool) -> Int {
  opaque

  claim 0 <= result <= 4

  punnett_square(mother, father).count(cell => (cell == :pure_hidden) == is_hidden)
}

pub spec fn cells_with(mother: Makeup, father: Makeup, child: Makeup) -> Int {
  opaque

  claim 0 <= result <= 4

  punnett_square(mother, father).count(cell => cell == child)
}

// The chance that a seedling of these parents has the makeup `child`.
pub fn quarters(mother: Makeup, father: Makeup, child: Makeup) -> Quarters {
  claim result == cells_with(mother, father, child)

  (from_mother, from_father) = (mother.hidden_copies(), father.hidden_copies())
  match child {
    :pure_dominant => (2 - from_mother) * (2 - from_father)
    :carrier => from_mother * (2 - from_father) + (2 - from_mother) * from_father
    :pure_hidden => from_mother * from_father
  }
}

// The chance that a seedling of these parents shows the hidden form, or else the dominant one.
pub fn quarters_showing(mother: Makeup, father: Makeup, is_hidden: Bool) -> Quarters {
  claim result == cells_showing(mother, father, is_hidden)

  if is_hidden { return quarters(mother, father, :pure_hidden) }
  quarters(mother, father, :pure_dominant) + quarters(mother, father, :carrier)
}

// Of the seedlings that look like `child`, how many in twelve have its makeup.
pub fn twelfths_of_its_look(mother: Makeup, father: Makeup, child: Makeup) -> Size {
  claim result * quarters_showing(mother, father, child == :pure_hidden)
    == 12 * quarters(mother, father, child)

  alike = quarters_showing(mother, father, child == :pure_hidden)
  if alike == 0 { 0 } else { 12 * quarters(mother, father, child) / alike }
}

// The chance of a makeup a generation later, out of sixteen, when the seedling is self-pollinated.
pub fn sixteenths_after_selfing(mother: Makeup, father: Makeup, grandchild: Makeup) -> Size {
  claim result == punnett_square(mother, father).sum(cell => cells_with(cell, cell, grandchild))

  Makeup.all.sum(child => quarters(mother, father, child) * quarters(child, child, grandchild))
}

// From one to four cells of a square have a given look, so a seedling with that look has each
// makeup in twelfths. Selfing it is another square of four cells.
pub const cells_after_selfing = 12 * 4

// The chance of a makeup out of those, from selfing a seedling that shows the hidden form, or else
// the dominant one.
pub fn forty_eighths_after_selfing(
  mother: Makeup,
  father: Makeup,
  is_hidden: Bool,
  grandchild: Makeup,
) -> Size {
  claim result * cells_showing(mother, father, is_hidden)
    == 12 * punnett_square(mother, father).sum(cell => {
      if (cell == :pure_hidden) == is_hidden { cells_with(cell, cell, grandchild) } else { 0 }
    })

  alike: List<Makeup> = if is_hidden { [:pure_hidden] } else { [:pure_dominant, :carrier] }
  alike.sum(
    child => twelfths_of_its_look(mother, father, child) * quarters(child, child, grandchild)
  )
}

pub proof fn a_punnett_square_is_whole(mother: Makeup, father: Makeup) {
  claim quarters(mother, father, :pure_dominant)
      + quarters(mother, father, :carrier)
      + quarters(mother, father, :pure_hidden)
    == 4
  claim quarters_showing(mother, father, true) + quarters_showing(mother, father, false) == 4
}

pub proof fn a_hidden_form_needs_both_parents(mother: Makeup, father: Makeup) {
  claim (quarters_showing(mother, father, true) > 0)
    == (mother != :pure_dominant and father != :pure_dominant)
}
