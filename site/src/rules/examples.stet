// Notebooks to try the page with. The first visit opens the trial plot.
import ./notebook { Notebook, unsaved }
import ./records { Count, Family, Id, Origin, Parents, Plant }
import ./traits { Look, Looks }

pub table Example | title: Str {
  trial_plot      | "A trial plot in its second year"
  two_lines       | "Two pure lines"
  doubtful_plant  | "One doubtful plant"
  three_lines     | "Three lines, one look each"
}

pub fn Example.notebook(self) -> Notebook {
  var book = Notebook()
  match self {
    :trial_plot => fill_trial_plot(edit book)
    :two_lines => {
      add_plant(edit book, "Dwarf 23", [:short, :early, :smooth], :pure_line)
      add_plant(edit book, "Awned Giant", [:tall, :late, :bristled], :pure_line)
    }
    :doubtful_plant => {
      kano = add_plant(edit book, "Kano", [:tall, :early, :bristled])
      add_family(edit book, kano, kano, [(:tall, 3), (:early, 3), (:bristled, 3)])
    }
    :three_lines => {
      add_plant(edit book, "Dwarf 23", [:short, :late, :smooth], :pure_line)
      add_plant(edit book, "Iniadi", [:tall, :early, :smooth], :pure_line)
      add_plant(edit book, "Awned Giant", [:tall, :late, :bristled], :pure_line)
    }
  }

  book
}

fn fill_trial_plot(edit book: Notebook) {
  kano = add_plant(edit book, "Kano", [:tall, :early, :bristled])
  dwarf = add_plant(edit book, "Dwarf 23", [:short, :late, :smooth], :pure_line)
  mopti = add_plant(edit book, "Mopti", [:tall, :early, :smooth])
  crossed =
    add_family(edit book, kano, dwarf, [(:tall, 5), (:late, 5), (:bristled, 3), (:smooth, 2)])
  selfed =
    add_family(edit book, mopti, mopti, [(:short, 3), (:tall, 9), (:early, 12), (:smooth, 12)])
  add_plant(edit book, "Amber", [:tall, :late, :bristled], :kept(crossed))
  add_plant(edit book, "Pip", [:short, :early, :smooth], :kept(selfed))
}

fn add_plant(
  edit book: Notebook,
  name: Str,
  looks: [Look],
  origin: Origin = :unknown,
) -> ignorable Id {
  plant = Plant { id: unsaved, name, looks: Looks(looks), origin }
  book.save_plant(plant) catch _ { panic("an example's plant was refused") }
}

fn add_family(
  edit book: Notebook,
  mother: Id,
  father: Id,
  counts: [(Look, Count)],
) -> ignorable Id {
  family = Family {
    id: unsaved,
    parents: Parents { mother, father },
    counts: Map.of(counts, it => it),
  }

  book.save_family(family) catch _ { panic("an example's family was refused") }
}
