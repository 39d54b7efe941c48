// Threads as they hang on the wall.
import widgets/relative_time { RelativeTime }
import ../../src/wall { Card }

pub view Cards(cards: List<Card>) {
  <ul class="cards">
    for card in cards { <ThreadCard card={card}/> }
  </ul>
}

view ThreadCard(card: Card) {
  <li>
    <h3><a href="/threads/{card.id}">{card.label.title}</a></h3>
    <p class="muted">
      "{card.painter} · "
      <RelativeTime at={card.revealed_at else card.opened_at} is_past={true}/>
    </p>
  </li>
}
