import site
import widgets/toasts
import widgets/tooltips
import ./editor
import ./inspector { Inspector }
import ./legend { Legend }
import ./query_list { QueryList }
import ./sheet { Sheet }
import ./styles { Style }
import ./toolbar { Toolbar, take_shortcut }

// The first screen is whatever was saved, so it can't be drawn in advance.
const config = site.Config { base: "./", render: :in_browser }

view Page() {
  var shows_highlights = true

  <div
    class="page"
    on.drop={for file in event.files { toolbar.open_file(file) }}
    on.keydown={take_shortcut(event)}
  >
    <header class="masthead">
      <hgroup>
        <h1>
          <span aria-hidden="true">"“"</span>
          "Proper Quotes and Dashes"
          <span aria-hidden="true">"”"</span>
        </h1>
        <p>"Type or paste. The punctuation is set as you go, and the words are left alone."</p>
      </hgroup>
      <div class="switches">
        <StyleSwitch/>
        <label>
          <input
            type="checkbox"
            role="switch"
            checked={editor.current.moves_stops()}
            on.change={editor.switch_moving(checked)}
          />
          "Move commas and periods"
        </label>
      </div>
    </header>
    <main>
      <section class="paper" aria-label="Editor">
        <Toolbar shows_highlights={edit @shows_highlights}/>
        <Sheet shows_highlights={@shows_highlights}/>
      </section>
      <aside>
        <Inspector/>
        <QueryList/>
        <Legend/>
      </aside>
    </main>
    <tooltips.Tooltips/>
    <toasts.ToastList/>
  </div>
}

view StyleSwitch() {
  <div class="styles" role="group" aria-label="Style">
    for style in Style.all {
      <button
        class="plain"
        aria-label={style.label}
        aria-pressed={style == editor.current.style}
        on.click={editor.switch_style(style)}
      >
        <span class="specimen">{specimen(style)}</span>
        {style.label}
      </button>
    }
  </div>
}

fn specimen(style: Style) -> Text {
  (open, close) = (style.sign_for(:opening(0)), style.sign_for(:closing(0)))
  "{open.text}a{style.sign_for(:pause).text}b{close.text}"
}
