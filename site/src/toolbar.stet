// The buttons above the text.
import icons { Icon }
import uploads
import widgets/menus
import widgets/shortcuts
import widgets/toasts
import ./editor
import ./explaining { picture_of }
import ./sample { sample }
import ./signs { Sign }

const insertable: List<Sign> = [
  :apostrophe, :prime, :double_prime, :straight_single, :straight_double, :hyphen, :minus, :en_dash,
  :em_dash, :no_break_space, :thin_space,
]

pub action open_file(file: File) {
  queue if running

  if await Files.read_text(file) is some(text) {
    editor.start_over(text)
    toasts.show("Opened {Files.name(file)}. Undo brings back what was here.")
  } else {
    toasts.show("{Files.name(file)} isn’t plain UTF-8 text. Paste its words instead.", kind: :error)
  }
}

action copy_text() {
  skip if running

  if await Clipboard.write(editor.text) {
    toasts.show("Copied in {editor.current.style.label} style.", kind: :success)
  } else {
    toasts.show("This browser wouldn’t copy it. Download it instead.", kind: :error)
  }
}

fn download() {
  name = "copy-{editor.current.style.name}.txt"
  Files.download(Files.from_bytes(name, "text/plain;charset=utf-8", editor.text.bytes))
}

fn clear() {
  editor.start_over("")
  Window.focus(editor.field_id)
}

// A `shortcuts.Listener` would leave these keys to the field, whose own history can't be used.
pub fn take_shortcut(key: KeyEvent) {
  match shortcuts.keys_of(key) else "" {
    "mod+z" => editor.go_back()
    "mod+shift+z" | "mod+y" => editor.go_forward()
    else => return
  }

  key.prevent_default()
}

pub view Toolbar(edit shows_highlights: Bool) {
  <div class="toolbar">
    <button
      class="ghost icon"
      aria-label="Undo"
      data-tip="Undo"
      disabled={not editor.can_undo}
      on.click={editor.go_back()}
    >
      <Icon name={icons.undo_2}/>
    </button>
    <button
      class="ghost icon"
      aria-label="Redo"
      data-tip="Redo"
      disabled={not editor.can_redo}
      on.click={editor.go_forward()}
    >
      <Icon name={icons.redo_2}/>
    </button>
    <uploads.FileButton
      class="ghost icon"
      aria-label="Open a text file"
      data-tip="Open a text file"
      accept=".txt,.md,text/*"
      multiple={false}
      on.files={for file in value { open_file(file) }}
    >
      <Icon name={icons.folder_open}/>
    </uploads.FileButton>
    <button
      class="ghost icon"
      aria-label="Download"
      data-tip="Download"
      disabled={editor.text.is_empty()}
      on.click={download()}
    >
      <Icon name={icons.download}/>
    </button>
    <InsertMenu/>
    if editor.text.is_empty() {
      <button class="ghost" on.click={editor.start_over(sample)}>"Try the sample"</button>
    } else {
      <button class="ghost" on.click={clear()}>"Clear"</button>
    }
    <label class="highlights">
      <input type="checkbox" role="switch" checked={edit @shows_highlights}/>
      "Highlights"
    </label>
    <button class="primary" disabled={editor.text.is_empty()} on.click={copy_text()}>
      <Icon name={icons.clipboard}/>
      "Copy text"
    </button>
  </div>
}

view InsertMenu() {
  <menus.Menu class="ghost">
    view label() { "Insert" <Icon name={icons.chevron_down}/> }
    for sign in insertable {
      <menus.MenuItem on.click={editor.insert(sign)}>
        <span class="sign" aria-hidden="true">{picture_of(sign.text)}</span>
        {sign.label}
      </menus.MenuItem>
    }
  </menus.Menu>
}
