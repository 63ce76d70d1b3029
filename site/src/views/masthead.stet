// The page's title, and what can be done with the notebook as a whole.
import browser
import icons { Icon }
import json
import uploads
import widgets/dialog
import widgets/menus { Menu, MenuItem }
import widgets/toasts
import ../rules/examples { Example, is_example }
import ../rules/notebook { Notebook }
import ../state
import ../unread

// A full notebook is about 10 KB, so a file much larger than that is something else.
const max_file_size = 1_000_000

pub view Masthead() {
  <header class="masthead">
    <hgroup>
      <h1>"Which Cross Comes Next"</h1>
      <p>
        "A plant's looks can hide what it carries. Say what you've seen, and plan next season's millet."
      </p>
    </hgroup>
    <div class="tools">
      <button
        class="ghost icon"
        aria-label="Undo"
        data-tip="Undo"
        disabled={not state.can_undo}
        on.click={state.undo()}
      >
        <Icon name={icons.undo_2}/>
      </button>
      <button
        class="ghost icon"
        aria-label="Redo"
        data-tip="Redo"
        disabled={not state.can_redo}
        on.click={state.redo()}
      >
        <Icon name={icons.redo_2}/>
      </button>
      <uploads.FileButton
        class="ghost"
        accept=".json"
        multiple={false}
        on.files={for file in value { open_file(file) }}
      >
        "Open"
      </uploads.FileButton>
      <button class="ghost" id="download" on.click={download()}>"Download"</button>
      <NewMenu/>
    </div>
  </header>
  <div>
    for position, text in unread.texts key text { <Unread text={text} is_first={position == 0}/> }
  </div>
  if not state.is_unreadable and is_example(state.records) {
    <p class="banner">
      "This is an example notebook. Change anything in it, or "
      <button class="link" on.click={replace_notebook(Notebook())}>
        "start with your own plants"
      </button>
      "."
    </p>
  }
}

// If the notebook's own text can't be read, that's the first of these.
view Unread(text: Text, is_first: Bool) {
  <div class="banner unread row">
    <p role="alert">
      if not is_first {
        "Another notebook that was saved in this browser couldn't be read either."
      } else if state.is_unreadable and is_example(state.records) {
        "The notebook that was saved in this browser couldn't be read, so this is an example."
      } else {
        "A notebook that was saved in this browser couldn't be read."
      }
    </p>
    <button class="small" on.click={Files.download(File([text], "millet-notebook-unread.json"))}>
      "Download the saved text"
    </button>
    <button class="ghost small" on.click={dismiss(text)}>"Dismiss"</button>
  </div>
}

action dismiss(text: Text) {
  skip if running

  is_sure = await dialog.confirm(
    "Throw away the text that couldn't be read?",
    detail: "This browser won't keep it, and it can't be undone. Download it first if you may want it.",
    accept: "Throw it away",
    is_destructive: true,
  )

  if not is_sure { return }
  unread.throw_away(text)
  Window.focus("download")
}

view NewMenu() {
  <Menu>
    view label() { "New" <Icon name={icons.chevron_down}/> }
    <MenuItem on.click={replace_notebook(Notebook())}>"An empty notebook"</MenuItem>
    for example in Example.all {
      <MenuItem on.click={replace_notebook(example.notebook())}>
        "Example: {example.title}"
      </MenuItem>
    }
  </Menu>
}

// Undo doesn't outlast a reload, so the breeder's own records aren't replaced without asking.
action replace_notebook(book: Notebook) {
  queue if running

  is_her_own = not state.records.plants.is_empty() and not is_example(state.records)
  if is_her_own {
    is_sure = await dialog.confirm(
      "Replace your notebook?",
      detail: "This browser keeps only one. Download yours first if you'll want it again.",
      accept: "Replace",
      is_destructive: true,
    )

    if not is_sure { return }
  }

  state.change(it => it = copy book)
}

fn download() {
  Files.download(File([json.encode(state.book)], "millet-notebook.json"))
}

action open_file(file: File) {
  queue if running

  text = if Files.size(file) <= max_file_size { await Files.read_text(file) } else { none }
  if text is some(saved) and json.try_decode<Notebook>(saved) is some(book) {
    replace_notebook(book)
  } else {
    toasts.show("That file isn't a notebook from this page.", kind: :error)
  }
}
