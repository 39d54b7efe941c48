// Threads as they hang on the wall.
import icons { Icon }
import widgets/relative_time { RelativeTime }
import ../../src/comparison { Comparison }
import ../../src/wall { Card }
import ./painting { BlankCanvas }

pub view Cards(cards: List<Card>, shows_crit: Bool = true) {
  <ul class="cards">
    for card in cards { <ThreadCard card={card} shows_crit={shows_crit}/> }
  </ul>
}

view ThreadCard(card: Card, shows_crit: Bool) {
  <li>
    <div class="bay">
      if card.has_photo {
        <img src="/photos/{card.id}" alt="" loading="lazy"/>
      } else {
        <BlankCanvas place={card.label.place}/>
      }
      if card.revealed_at is none { <span class="wax" aria-hidden="true"></span> }
    </div>
    <h3><a href="/threads/{card.id}">{card.label.title}</a></h3>
    <p class="muted">
      "{card.painter} · "
      <RelativeTime at={card.revealed_at else card.opened_at} is_past={true}/>
    </p>
    if shows_crit and card.crit is some(crit) {
      <p class="muted in-crit">"In " <a href="/crits/{crit.id}">{crit.title}</a></p>
    }
    if card.comparison is some(found) { <Verdicts found={found}/> } else { <Turnout card={card}/> }
  </li>
}

view Turnout(card: Card) {
  <p class="row turnout">
    if card.needs_my_words { <span class="badge primary">"Needs your words"</span> }
    if card.is_mine { <span class="badge">"You're silent"</span> }
    <span class="muted">{card.chooser_count.with_noun("has chosen", "have chosen")}</span>
  </p>
}

view Verdicts(found: Comparison) {
  <p class="verdicts">
    if found.chooser_count == 0 {
      <span class="muted">"Nobody chose words"</span>
    } else {
      for tally in found.came_across {
        <span class="word across">
          <Icon name={icons.check} aria-label="Came across:"/>{tally.word}
        </span>
      }
      for tally in found.missed {
        <span class="word missed">
          <Icon name={icons.circle_dashed} aria-label="Missed:"/>{tally.word}
        </span>
      }
    }
  </p>
}
