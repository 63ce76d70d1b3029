import random
import test_tabs { BrowserTab, css, wait }
import ./pages { describe, open_file, open_page, readings, verdict }

with test_tabs

fn names(tab: BrowserTab) -> List<Text> {
  pages.settle()
  tab.texts(css(".plant-card h3"))
}

fn add_plant(tab: BrowserTab, name: Str) {
  tab.click("Add a plant")
  describe(tab, name, [])
  tab.click("Save")
}

test "changes are undone in order, and a drag of the slider is one change" {
  tab = open_page()
  expect tab.is_disabled("Undo")
  tab.click("Remove the count for Kano × Dwarf 23")
  for confidence in ["96", "97", "99"] { tab.type("Confidence", confidence) }
  tab.click("Undo")
  expect verdict(tab)[1] == "Raise 23 seedlings"
  expect readings(tab, "Kano")[0] == "tall, may carry short (1/2)"
  tab.press("ctrl+z")
  expect readings(tab, "Kano")[0] == "tall, may carry short (1/17)"
  expect tab.is_disabled("Undo")
  tab.click("Redo")
  expect tab.count(css(".family-card")) == 1
}

test "a removal's notice undoes that removal, and nothing later" {
  tab = open_page()
  tab.click("Remove the count for Mopti selfed")
  tab.click("Undo that")
  expect tab.count(css(".family-card")) == 2

  wait(1s)
  tab.click("Remove the count for Mopti selfed")
  add_plant(tab, "Later")
  tab.click("Undo that")
  expect names(tab).has("Later") and tab.count(css(".family-card")) == 1
}

test "undo can't erase what another tab added" {
  (first, second) = (open_page(), open_page())
  add_plant(first, "East")
  expect not first.is_disabled("Undo")
  add_plant(second, "West")
  expect first.is_disabled("Undo")
}

test "an example is replaced at once, but her own notebook only after asking" {
  tab = open_page()
  tab.click("start with your own plants")
  expect names(tab).is_empty() and tab.count(css(".banner")) == 0
  add_plant(tab, "Mine")
  for answer in ["Cancel", "Replace"] {
    expect names(tab) == ["Mine"]
    tab.click("New")
    tab.click("Example: Two pure lines")
    tab.click(answer)
  }

  expect names(tab) == ["Dwarf 23", "Awned Giant"] and tab.count(css(".banner")) == 1
}

test "a downloaded notebook opens again, and another file is turned down" {
  tab = open_page()
  tab.click("Download")
  tab.click("start with your own plants")
  open_file(tab, `{"plants": 3}`)
  expect tab.is_visible("That file isn't a notebook from this page.")
  open_file(tab, tab.downloads()[0].body)
  expect verdict(tab)[..2] == ["Cross Amber × Pip", "Raise 23 seedlings"]
}

test "a damaged save is reported" {
  tab = open_page()
  tab.store(:local, "notebook", `{"records": {}}`)
  tab.reload()
  expect tab.has_text(css(".banner"), "couldn't be read")
}

test "a removal's notice brings it back after another change has been made and taken back" {
  tab = open_page()
  tab.click("Remove the count for Mopti selfed")
  for height in ["tall", "short"] { tab.click(height) }
  tab.click("Undo that")
  expect tab.count(css(".family-card")) == 2
  expect tab.attribute("short", "aria-pressed") == "true"
}

type Doing = want_tall | want_short | surer | as_sure | undo | redo

fn do(tab: BrowserTab, doing: Doing) {
  match doing {
    :want_tall => tab.click("tall")
    :want_short => tab.click("short")
    :surer => tab.type("Confidence", "99")
    :as_sure => tab.type("Confidence", "95")
    :undo => tab.press("ctrl+z")
    :redo => tab.press("ctrl+shift+z")
  }
}

test "a removal's notice gives back the notebook from before it, or else changes nothing" {
  set_time_limit(120s)
  tab = open_page()
  before = json.encode(Example.trial_plot.notebook())
  for first in Doing.all {
    for second in Doing.all {
      tab.store(:local, "notebook", before)
      tab.click("Remove the count for Mopti selfed")
      after = tab.stored(:local, "notebook")
      for doing in [first, second] { do(tab, doing) }
      now = tab.stored(:local, "notebook")
      tab.click("Undo that")
      expect tab.stored(:local, "notebook") == if now == after { some(before) } else { now }
      wait(10s)
    }
  }
}

const cut_short = `{"records":{"genes":`

// What each of the offers downloads.
fn offered(tab: BrowserTab) -> List<Text> {
  before = tab.downloads().size
  for position in 1..=tab.count(css(".unread")) {
    tab.click(css(".unread:nth-child({position}) button", text: "Download the saved text"))
    wait(1s)  // The browser drops downloads that come too fast.
  }

  tab.downloads()[before..].map(file => file.text())
}

test "a save that can't be read can be downloaded, until that's dismissed and confirmed" {
  tab = open_page()
  tab.store(:local, "notebook", cut_short)
  tab.reload()
  expect offered(tab) == [cut_short]
  add_plant(tab, "Later")
  tab.reload()
  for answer in ["Cancel", "Throw it away"] {
    expect offered(tab) == [cut_short]
    tab.click("Dismiss")
    tab.click(answer)
    tab.reload()
  }

  expect offered(tab).is_empty() and names(tab).has("Later")
}

table Damaged | text: Str {
  cut         | `{"records":{"genes":`
  empty       | ""
  spaced      | " \{\"records\": \"Sana × Pip 🌾\"}\r\n"
}

type Event = damage(Damaged) | change | undo | reload | dismiss(is_sure: Bool)

test "every save that couldn't be read is offered, as it was, until she throws it away" {
  set_time_limit(120s)
  var dice = random.new(each(1, 2, 3))
  events: List<Event> = Damaged.all.map(it => Event.damage(it))
    + [:change, :undo, :reload, :dismiss(true), :dismiss(false)]
  tabs = [open_page(), open_page()]

  // An earlier version of the page has set one aside.
  tabs[0].store(:local, "notebook.unread", "earlier")
  var kept: List<Text> = ["earlier"]
  for _ in 0..30 {
    tab = tabs[dice.below(2)]
    match events[dice.below(events.size)] {
      :damage(damaged) => {
        // It's a save of the page's that goes bad.
        change_target(tab)
        tab.store(:local, "notebook", damaged.text)
        if not kept.has(damaged.text) { kept.push(damaged.text) }
      }
      :change => change_target(tab)
      :undo => tab.press("ctrl+z")
      :reload => tab.reload()
      :dismiss(is_sure) => if offered(tab).last() is some(text) {
        tab.click(css(".unread:last-child button", text: "Dismiss"))
        tab.click(if is_sure { "Throw it away" } else { "Cancel" })
        if is_sure { kept.retain(it => it != text) }
      }
    }

    for each in tabs { expect offered(each).sorted() == kept.sorted() }
  }
}

fn change_target(tab: BrowserTab) {
  tab.click(if tab.attribute("short", "aria-pressed") == "true" { "tall" } else { "short" })
}

test "a save that's thrown away before any change doesn't come back" {
  tab = open_page()
  tab.store(:local, "notebook", cut_short)
  tab.click("Dismiss")
  tab.click("Throw it away")
  expect not tab.screen().contains("couldn't be read")
  tab.reload()
  expect offered(tab).is_empty() and tab.stored_keys(:local).is_empty()
}

test "what's saved while she's asked about an unreadable save isn't thrown away with it" {
  (tab, other) = (open_page(), open_page())
  tab.store(:local, "notebook", cut_short)
  tab.click("Dismiss")
  add_plant(other, "Later")
  saved = other.stored(:local, "notebook")
  other.store(:local, "notebook.unread.2", "newer")
  tab.click("Throw it away")
  expect offered(tab) == ["newer"] and tab.stored(:local, "notebook") == saved
}

test "many unreadable saves are all kept, and so is one that there's no room to set aside" {
  tab = open_page()
  texts = List.filled_by(13, at => "save {at}")
  for text in texts {
    tab.store(:local, "notebook", text)
    tab.set_storage_full(text == "save 12")
    change_target(tab)
  }

  tab.reload()
  expect offered(tab).sorted() == texts.sorted()
}

test "a save that there was no room to set aside stays thrown away, and changes are saved again" {
  tab = open_page()
  tab.store(:local, "notebook", cut_short)
  tab.set_storage_full(true)
  tab.click("tall")
  tab.click(css(".unread button", text: "Dismiss"))
  tab.click("Throw it away")
  tab.set_storage_full(false)
  tab.click("late")
  tab.reload()
  expect offered(tab).is_empty()
  expect tab.attribute("late", "aria-pressed") == "true"
}
