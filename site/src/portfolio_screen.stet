// One painter's work, and what people keep seeing in it.
import extra/data_table
import ../../src/portfolio { WordRecord }
import ./cards { Cards }
import ./layout { Shell }

const columns = [
  data_table.column("word", "Word", cell_class: "word"),
  data_table.column("meant", "Meant"),
  data_table.column("came_across", "Came across"),
  data_table.column("unprompted", "Seen unprompted"),
]

view PortfolioScreen(painter_id: Text) at "/painters/{painter_id}" in Shell {
  live work = await Server.portfolio.of_painter(painter_id)

  <title>{@work.painter}</title>
  <header><h1>{@work.painter}</h1></header>
  if @work.cards.is_empty() {
    <p class="empty">"There are no paintings here yet."</p>
  } else {
    <section aria-label="Paintings">
      <h2 class="eyebrow">"Paintings"</h2>
      <Cards cards={@work.cards}/>
    </section>
  }
  if not @work.words.is_empty() { <WordHistory records={@work.words}/> }
}

view WordHistory(records: List<WordRecord>) {
  live table = data_table.table(records, record => record.word, columns, is_paged: false)

  <section aria-label="Word by word">
    <h2 class="eyebrow">"Word by word"</h2>
    <hgroup>
      <h3>
        "{records.sum(it => it.came_across)} of {records.sum(it => it.meant)} intentions came across"
      </h3>
      <p class="muted">
        "Each number counts paintings. A thread is counted once it's revealed, if anyone chose words."
      </p>
    </hgroup>
    <data_table.Table table={@table} label="Words" style.max-width="44rem"/>
  </section>
}
