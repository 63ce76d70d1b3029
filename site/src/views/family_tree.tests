import test_tabs { css }
import ../rules/examples { Example }
import ./pages { open_page, open_with }

with test_tabs

test "each plant hangs from its parents, and the advised pair is picked out" {
  tab = open_page()
  expect tab.texts(css(".member text")) == ["Kano", "Dwarf 23", "Mopti", "Amber", "Pip"]
  expect tab.texts(css(".paired text")) == ["Amber", "Pip"]

  // Kano, Dwarf 23 and Mopti are at -124, 0 and 124, and Amber and Pip are at -62 and 62.
  lines = [1, 2, 3].map(n => tab.attribute(css(".descent:nth-of-type({n})"), "d") else "")
  expect tab.count(css(".descent")) == 3
  expect lines[0].starts_with("M-124")
    and lines[1].starts_with("M0")
    and lines[2].starts_with("M124")
  expect lines.map(line => line.cut_last(' ').0.cut_last(' ').1?.to_float()) == [-62.0, -62.0, 62.0]
}

test "unrelated plants have no tree" {
  expect open_with(Example.two_lines.notebook()).count(css(".tree")) == 0
}
