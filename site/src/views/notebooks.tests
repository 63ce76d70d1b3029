// Notebooks that several files of page tests start from.
import ../rules/helpers { add_family, add_named }
import ../rules/notebook { Notebook }
import ../rules/records { Count }
import ../rules/traits { Looks }

// Kano's background is unknown, and selfing it gave this many tall seedlings and no short one.
pub fn kano_alone(tall: Count = 0) -> Notebook {
  var book = Notebook()
  kano = add_named(edit book, "Kano", [:tall, :early, :bristled])
  if tall > 0 { add_family(edit book, kano, kano, [(:tall, tall)]) }
  book
}

// The target is short alone, and Ash's selfed family is scored only for height.
pub fn ash_selfed(short: Count, tall: Count) -> Notebook {
  var book = Notebook()
  book.goal.target = Looks([:short])
  ash = add_named(edit book, "Ash", [:tall, :early, :bristled])
  add_family(edit book, ash, ash, [(:short, short), (:tall, tall)])
  book
}
