// Saved text that couldn't be read as a notebook, which is kept until she throws it away.
import json
import storage
import ./rules/notebook { Notebook }
import ./state { notebook_key }

pub var texts = find_texts()

live other_tabs = storage.watch(notebook_key, on.outside_change: @texts = find_texts())

fn find_texts() -> List<Text> {
  var found = List<Text>()
  for (_, text) in stored() {
    if not found.has(text) { found.push(text) }
  }

  found
}

// Such text stays in the notebook's place until the next save. The slot then moves it to
// "notebook.unread", or to "notebook.unread.2" and so on if that's taken.
fn stored() -> List<(Text, Text)> {
  var found = List<(Text, Text)>()
  for key in Storage.keys(:local) {
    text = Storage.get(:local, key) else continue
    if key.starts_with("{notebook_key}.unread")
        or (key == notebook_key and json.try_decode<Notebook>(text) is none) {
      found.push((key, text))
    }
  }

  found
}

// It goes by the text and not by a key, since another tab may have saved while she was being asked.
pub fn throw_away(text: Str) {
  for (key, held) in stored() {
    if held != text { continue }
    _ = Storage.set(:local, key, none)
    if key == notebook_key { state.save_afresh() }
  }

  @texts = find_texts()
}
