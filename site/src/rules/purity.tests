import ./findings { infer }
import ./helpers { add_family, add_plant, make_unavailable, offspring }
import ./notebook { Notebook }

fn listed(book: Notebook) -> List<Text> {
  hopefuls(book.goal.target, book.records, infer(book.records))
    .map(it => "P{it.plant} {it.chance.reduced().fraction_text()} {it.may_carry().text()}")
}

test "only available plants that are sure to look right are listed, the likeliest first" {
  var book = Notebook()
  book.goal.target = Looks([:tall, :early, :bristled])
  add_plant(edit book, [:tall, :early, :bristled])
  add_plant(edit book, [:tall, :early])
  line = add_plant(edit book, [:tall, :early, :bristled], :pure_line)
  make_unavailable(edit book, line)
  add_plant(edit book, [:tall, :early, :bristled])
  add_plant(edit book, [], offspring(line, line))
  expect listed(book) == ["P5 1 ", "P1 1/9 short and smooth", "P4 1/9 short and smooth"]
}

test "the order goes by exact chances, even where they read the same" {
  var book = Notebook()
  for _ in 0..2 { add_plant(edit book, [:short, :early, :bristled]) }
  add_family(edit book, 1, 1, [(:bristled, 1999)])
  add_family(edit book, 2, 2, [(:bristled, 2000)])
  found = hopefuls(book.goal.target, book.records, infer(book.records))
  expect found.map(it => "P{it.plant} {it.chance.percent_text()}") == ["P2 99.9%", "P1 99.9%"]
}
