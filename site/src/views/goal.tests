import test_tabs { css }
import ../rules/examples { Example }
import ./pages { open_page, open_to_breed_true, verdict }

with test_tabs

const switch = "It must breed true"

test "the switch starts off, is undone and redone, and lasts through a reload" {
  tab = open_page()
  expect not tab.is_checked(switch)
  expect verdict(tab)[..2] == ["Cross Amber × Pip", "Raise 23 seedlings"]
  tab.click(switch)
  expect verdict(tab)[..2] == ["Self-pollinate Amber", "Raise 191 seedlings"]
  tab.click("Undo")
  expect not tab.is_checked(switch) and verdict(tab)[1] == "Raise 23 seedlings"
  tab.click("Redo")
  tab.reload()
  expect tab.is_checked(switch) and verdict(tab)[1] == "Raise 191 seedlings"
}

test "the keyboard undoes the switch while it has the focus" {
  tab = open_page()
  tab.click(switch)
  tab.press_in(switch, "ctrl+z")
  expect not tab.is_checked(switch)
}

test "the switch is downloaded with the notebook, and is off in each example" {
  tab = open_to_breed_true(Example.two_lines.notebook())
  tab.click("Download")
  tab.click("New")
  tab.click("Example: {each(Example.all).title}")
  expect not tab.is_checked(switch)
  tab.add_file("saved.json", "application/json", tab.downloads()[0].body)
  tab.type(css("input[type=file]"), "saved.json")
  expect tab.is_checked(switch)
}
