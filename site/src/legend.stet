// What the colors mean, and how many marks have each.
import ./editor
import ./galley { Ink, count_of }

pub view Legend() {
  <section aria-labelledby="legend-title">
    <h2 id="legend-title">"In this text"</h2>
    <ul class="legend">
      for ink in Ink.all {
        if ink == :moved and not editor.current.moves_stops() { continue }
        count = count_of(editor.current, ink)
        <li data-ink={ink.name}>
          <b>"{count}"</b>" {if count == 1 { ink.one } else { ink.many }}"
        </li>
      }
    </ul>
  </section>
}
