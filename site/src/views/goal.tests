import test_tabs
import ../rules/examples { Example }
import ./pages { open_file, open_page, open_to_breed_true, stored_notebook, type_survival, verdict }

with test_tabs

const switch = "It must breed true"

test "the switch starts off, is undone and redone, and lasts through a reload" {
  tab = open_page()
  expect not tab.is_checked(switch)
  expect verdict(tab)[..2] == ["Cross Amber × Pip", "Raise 23 seedlings"]
  tab.click(switch)
  expect verdict(tab)[..2] == ["Self-pollinate Amber", "Raise 191 seedlings"]
  tab.click("Undo")
  expect not tab.is_checked(switch) and verdict(tab)[1] == "Raise 23 seedlings"
  tab.click("Redo")
  tab.reload()
  expect tab.is_checked(switch) and verdict(tab)[1] == "Raise 191 seedlings"
}

test "the keyboard undoes the switch while it has the focus" {
  tab = open_page()
  tab.click(switch)
  tab.press_in(switch, "ctrl+z")
  expect not tab.is_checked(switch)
}

test "the switch is downloaded with the notebook, and is off in each example" {
  tab = open_to_breed_true(Example.two_lines.notebook())
  tab.click("Download")
  tab.click("New")
  tab.click("Example: {each(Example.all).title}")
  expect not tab.is_checked(switch)
  open_file(tab, tab.downloads()[0].body)
  expect tab.is_checked(switch)
}

const share = "Seeds that survive"

test "the share that survives starts at 100%, is undone and redone, and lasts through a reload" {
  tab = open_page()
  expect tab.value(share) == "100"
  type_survival(tab, "80")
  tab.click("Undo")
  expect tab.value(share) == "100"
  tab.click("Redo")
  tab.reload()
  expect tab.value(share) == "80"
}

test "the share is downloaded with the notebook, and is 100% in each example and a new notebook" {
  tab = open_page()
  type_survival(tab, "80")
  tab.click("Download")
  tab.click("New")
  tab.click(each(Example.all.map(it => "Example: {it.title}") + ["An empty notebook"]))
  expect tab.value(share) == "100"
  open_file(tab, tab.downloads()[0].body)
  expect tab.value(share) == "80"
}

test "only a whole percent from 10 to 100 is taken as the share" {
  (typed, kept) = each(("9", 70), ("101", 70), ("80.5", 70), ("", 70), ("10", 10), ("100", 100))
  tab = open_page()
  type_survival(tab, "70")
  type_survival(tab, typed)
  expect tab.value(share) == "{kept}"
  expect stored_notebook(tab).goal.survival == kept
}

test "a notebook that was saved before there was a share opens at 100%" {
  tab = open_page()
  type_survival(tab, "80")
  tab.store(
    :local,
    "notebook",
    `{"records":{"genes":{"all":["short"]}},"goal":{"target":{"all":["tall"]},"confidence":90,"room":40,"must_breed_true":true},"next_id":1}`,
  )

  tab.reload()
  expect tab.value("Room for seedlings") == "40" and tab.value(share) == "100"
}
