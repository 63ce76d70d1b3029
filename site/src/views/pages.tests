// Helpers that the page tests share.
import json
import test_tabs { BrowserTab, css, open_tab, wait }
import ../rules/notebook { Notebook }

with test_tabs

// Waits for the page's answer. In a test, the worker takes 10 ms over each.
pub fn settle() { wait(30ms) }

pub fn open_page() -> BrowserTab {
  tab = open_tab("/")
  settle()
  tab
}

// The page takes this as another tab's save.
pub fn store_notebook(tab: BrowserTab, book: Notebook) {
  tab.store(:local, "notebook", json.encode(book))
}

pub fn stored_notebook(tab: BrowserTab) -> Notebook {
  json.decode<Notebook>(tab.stored(:local, "notebook") else "")
}

pub fn open_with(book: Notebook) -> BrowserTab {
  tab = open_tab("/")
  store_notebook(tab, book)
  tab.reload()
  settle()
  tab
}

pub fn open_to_breed_true(take book: Notebook) -> BrowserTab {
  book.goal.must_breed_true = true
  open_with(book)
}

// Chooses a file with the page's Open button.
pub fn open_file(tab: BrowserTab, contents: [u8]) {
  tab.add_file("notebook.json", "application/json", contents)
  tab.type(css("input[type=file]"), "notebook.json")
}

pub fn type_room(tab: BrowserTab, seedlings: Str) {
  tab.type("Room for seedlings", seedlings)
  tab.press("enter")
}

pub fn type_survival(tab: BrowserTab, percent: Str) {
  tab.type("Seeds that survive", percent)
  tab.press("enter")
}

// The advice's heading, its count and its promise. Like the next two, it waits for the answer.
pub fn verdict(tab: BrowserTab) -> List<Text> {
  settle()
  tab.texts(css(".verdict h2, .verdict .count, .verdict .promise"))
}

pub fn remarks(tab: BrowserTab) -> List<Text> {
  settle()
  tab.texts(css(".remarks li"))
}

pub fn readings(tab: BrowserTab, name: Str) -> List<Text> {
  settle()
  tab.texts(css("[data-plant='{name}'] .reading"))
}

// Fills in the name and the looks of the plant form that's open.
pub fn describe(tab: BrowserTab, name: Str, looks: [Str]) {
  tab.type("What do you call it?", name)
  for look in looks { tab.click(css("dialog button", text: look)) }
}

// Ticks or clears the box in a plant's form, and saves it.
pub fn toggle_available(tab: BrowserTab, name: Str) {
  tab.click("Edit {name}")
  tab.click("It's available as a parent next season")
  tab.click("Save")
}

pub fn keep(tab: BrowserTab, family: Str, name: Str, looks: [Str] = []) {
  tab.click("Keep a seedling of {family}")
  describe(tab, name, looks)
  tab.click("Save")
  settle()
}

// Types into the boxes of the count's form that's open, and saves it.
pub fn save_count(tab: BrowserTab, counts: [(Str, Int)]) {
  for (look, number) in counts { tab.type("Number {look}", "{number}") }
  tab.click("Save")
  settle()
}

// Starts or stops following a trait.
pub fn toggle_trait(tab: BrowserTab, trait: Str) {
  tab.click("Genes")
  tab.click(css("dialog label", text: trait))
  tab.click("Save")
  settle()
}
