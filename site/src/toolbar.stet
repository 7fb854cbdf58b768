// The buttons above the text.
import icons { Icon }
import widgets/shortcuts
import ./editor

// A `shortcuts.Listener` would leave these keys to the field, whose own history can't be used.
pub fn take_shortcut(key: KeyEvent) {
  match shortcuts.keys_of(key) else "" {
    "mod+z" => editor.go_back()
    "mod+shift+z" | "mod+y" => editor.go_forward()
    else => return
  }

  key.prevent_default()
}

pub view Toolbar() {
  <div class="toolbar">
    <button
      class="ghost icon"
      aria-label="Undo"
      data-tip="Undo"
      disabled={not editor.can_undo}
      on.click={editor.go_back()}
    >
      <Icon name={icons.undo_2}/>
    </button>
    <button
      class="ghost icon"
      aria-label="Redo"
      data-tip="Redo"
      disabled={not editor.can_redo}
      on.click={editor.go_forward()}
    >
      <Icon name={icons.redo_2}/>
    </button>
  </div>
}
