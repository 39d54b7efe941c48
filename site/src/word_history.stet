// How each word has fared across several paintings.
import extra/data_table
import ../../src/summary { WordRecord }

const columns = [
  data_table.column("word", "Word", cell_class: "word"),
  data_table.column("meant", "Meant"),
  data_table.column("came_across", "Came across"),
  data_table.column("unprompted", "Seen unprompted"),
]

pub view WordHistory(records: List<WordRecord>) {
  live table = data_table.table(records, record => record.word, columns, is_paged: false)

  <section aria-label="Word by word">
    <h2 class="eyebrow">"Word by word"</h2>
    <hgroup>
      <h3>
        "{records.sum(it => it.came_across)} of {records.sum(it => it.meant)} intentions came across"
      </h3>
      <p class="muted">
        "Each number counts paintings. A thread is counted once it's revealed, if anyone chose words. "
        "A word was seen unprompted if it wasn't meant, and at least half of the choosers picked it."
      </p>
    </hgroup>
    <data_table.Table table={@table} label="Words" style.max-width="44rem"/>
  </section>
}
