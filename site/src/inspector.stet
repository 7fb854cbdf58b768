// Explains the chosen mark, and lets the editor set it by hand.
import icons { Icon }
import ./cells { cells_of }
import ./draft { Draft }
import ./editor
import ./explaining { choices_for, picture_of, picture_of_choice, reason_for, title_of }
import ./galley { ink_of }
import ./marks { Mark }

pub view Inspector() {
  <section
    class="inspector"
    class.is-open={editor.chosen is not none and not editor.is_typing}
    aria-labelledby="mark-title"
  >
    <header>
      <h2 id="mark-title">"This mark"</h2>
      <button class="ghost icon small" aria-label="Previous mark" on.click={editor.step_by(-1)}>
        <Icon name={icons.chevron_left}/>
      </button>
      <button
        class="ghost icon small"
        id="next-mark"
        aria-label="Next mark"
        on.click={editor.step_by(1)}
      >
        <Icon name={icons.chevron_right}/>
      </button>
      if editor.chosen is not none {
        <button
          class="ghost icon small close"
          aria-label="Close"
          on.click={editor.choose_nothing()}
        >
          <Icon name={icons.x}/>
        </button>
      }
    </header>
    if editor.chosen is some(mark) {
      <Verdict mark={mark}/>
      <Choices mark={mark}/>
    } else {
      <Primer/>
    }
  </section>
}

const examples: List<Text> = [`"a 'b' c"`, `5'10"`, "'tis", "9-5", "so -- no", "-4 kg"]

view Primer() {
  live style = editor.current.style

  <p>"Click a mark in the text to see why it was set that way, or to set it by hand."</p>
  <p class="muted">"The plain keys are all that you need:"</p>
  <ul class="primer">
    for example in examples {
      <li><code>{example}</code>" " <span>{Draft(cells_of(example), @style).text()}</span></li>
    }
  </ul>
}

view Verdict(mark: Mark) {
  <div class="verdict">
    <span class="glyph" data-ink={ink_of(mark.role)?.name} aria-hidden="true">
      {picture_of(editor.current.as_shown(mark))}
    </span>
    <div aria-live="polite">
      <h3>{title_of(mark.role)}</h3>
      <p class="muted">{reason_for(mark.role)}</p>
    </div>
  </div>
}

view Choices(mark: Mark) {
  fn release() {
    editor.release()
    Window.focus("next-mark")
  }

  <div class="keys" role="group" aria-label="Set it by hand">
    for sign in choices_for(editor.current, mark) {
      <button
        class="plain"
        aria-label={sign.label}
        data-tip={sign.label}
        aria-pressed={mark.role == :by_hand(sign)}
        on.click={editor.set_by_hand(sign)}
      >
        <span>{picture_of_choice(editor.current, mark, sign)}</span>
        {sign.caption}
      </button>
    }
  </div>
  if mark.role is :by_hand(_) {
    <p class="hint"><button class="link" on.click={release()}>"Let the page decide"</button></p>
  } else {
    <p class="hint muted">"Pick one to set it by hand."</p>
  }
}
