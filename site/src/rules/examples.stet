// Notebooks to try the page with. The first visit opens the trial plot.
import ./notebook { Notebook, unsaved }
import ./records { Count, Family, Id, Origin, Parents, Plant, Records }
import ./traits { Look, Looks }

pub table Example | title: Str {
  trial_plot      | "A trial plot in its second year"
  two_lines       | "Two pure lines"
  doubtful_plant  | "One doubtful plant"
  three_lines     | "Three lines, one look each"
}

pub fn Example.notebook(self) -> Notebook {
  var book = Notebook()
  match self {
    :trial_plot => fill_trial_plot(edit book)
    :two_lines => {
      add_plant(edit book, "Dwarf 23", [:short, :early, :smooth], :pure_line)
      add_plant(edit book, "Awned Giant", [:tall, :late, :bristled], :pure_line)
    }
    :doubtful_plant => {
      kano = add_plant(edit book, "Kano", [:tall, :early, :bristled])
      add_family(edit book, kano, kano, [(:tall, 3, 0), (:early, 3, 0), (:bristled, 3, 0)])
    }
    :three_lines => {
      add_plant(edit book, "Dwarf 23", [:short, :late, :smooth], :pure_line)
      add_plant(edit book, "Iniadi", [:tall, :early, :smooth], :pure_line)
      add_plant(edit book, "Awned Giant", [:tall, :late, :bristled], :pure_line)
    }
  }

  book
}

const example_records = Example.all.map(example => without_zeros(example.notebook().records))

// Whether these are an example's records. An older save of one has blanks for its counts of 0.
pub fn is_example(records: Records) -> Bool { example_records.has(without_zeros(records)) }

fn without_zeros(take records: Records) -> Records {
  for edit family in records.families { family.counts.retain((_, count) => count > 0) }
  records
}

fn fill_trial_plot(edit book: Notebook) {
  kano = add_plant(edit book, "Kano", [:tall, :early, :bristled])
  dwarf = add_plant(edit book, "Dwarf 23", [:short, :late, :smooth], :pure_line)
  mopti = add_plant(edit book, "Mopti", [:tall, :early, :smooth])
  crossed = add_family(edit book, kano, dwarf, [(:tall, 5, 0), (:late, 5, 0), (:bristled, 3, 2)])
  selfed = add_family(edit book, mopti, mopti, [(:short, 3, 9), (:early, 12, 0), (:smooth, 12, 0)])
  add_plant(edit book, "Amber", [:tall, :late, :bristled], :kept(crossed))
  add_plant(edit book, "Pip", [:short, :early, :smooth], :kept(selfed))
}

fn add_plant(
  edit book: Notebook,
  name: Str,
  looks: [Look],
  origin: Origin = :unknown,
) -> ignorable Id {
  plant = Plant { id: unsaved, name, looks: Looks(looks), origin }
  book.save_plant(plant) catch _ { panic("an example's plant was refused") }
}

// Each count has a look, the seedlings with it, and those with the other.
fn add_family(
  edit book: Notebook,
  mother: Id,
  father: Id,
  counts: [(Look, Count, Count)],
) -> ignorable Id {
  var family = Family { id: unsaved, parents: Parents { mother, father } }
  for (look, with_it, without_it) in counts {
    family.counts[look] = with_it
    family.counts[look.other()] = without_it
  }

  book.save_family(family) catch _ { panic("an example's family was refused") }
}
