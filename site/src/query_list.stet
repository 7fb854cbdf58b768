// Lists the queries, by the numbers that they have in the margin.
import icons { Icon }
import ./editor
import ./queries { Query, count_unlisted, words_around }

pub view QueryList() {
  live unlisted = count_unlisted(editor.all_queries)

  <section aria-labelledby="queries-title">
    <h2 id="queries-title">"Worth a look"</h2>
    if editor.all_queries.is_empty() {
      <p class="all-clear success"><Icon name={icons.check}/>"No quotation is left open."</p>
    }
    <ol class="queries">
      for index, query in editor.all_queries key index {
        if query.is_listed(index) {
          <li><QueryButton number={index + 1} query={query}/></li>
        }
      }
    </ol>
    if @unlisted > 0 {
      <p class="muted">"The margin shows {@unlisted} more."</p>
    }
  </section>
}

view QueryButton(number: Int, query: Query) {
  (before, after) = words_around(editor.current, query.mark)

  <button class="plain" class.fault={query.concern.is_fault} on.click={editor.go_to(query.mark)}>
    <span class="flag">"{number}"</span>
    <div>
      <strong>{query.concern.title}</strong>
      <div class="excerpt">{before}<mark>{editor.current.as_shown(query.mark)}</mark>{after}</div>
    </div>
  </button>
}
