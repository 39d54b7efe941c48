// One painter's work, and what people keep seeing in it.
import ../../src/portfolio
import ./cards { Cards }
import ./layout { Shell }
import ./word_history { WordHistory }

view PortfolioScreen(painter_id: Text) at "/painters/{painter_id}" in Shell {
  live work = await Server.portfolio.of_painter(painter_id)

  <title>{@work.painter}</title>
  <header><h1>{@work.painter}</h1></header>
  if @work.cards.is_empty() {
    <p class="empty">"There are no paintings here yet."</p>
  } else {
    <section aria-label="Paintings">
      <h2 class="eyebrow">"Paintings"</h2>
      <Cards cards={@work.cards}/>
    </section>
  }
  if not @work.words.is_empty() { <WordHistory records={@work.words}/> }
}
