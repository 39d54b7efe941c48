// One crit: its brief, its paintings, and what there is for this person to do.
import icons { Icon }
import ../../src/crits
import ./cards { Cards }
import ./crit_controls { CritControls }
import ./crit_list { StageBadge }
import ./layout { Shell }

view CritScreen(id: Text) at "/crits/{id}" in Shell {
  live crit = await Server.crits.one(id)

  <title>{@crit.title}</title>
  <header>
    <hgroup>
      <h1>{@crit.title}</h1>
      <p><StageBadge stage={@crit.stage}/></p>
    </hgroup>
    <CritControls crit={@crit}/>
    if @crit.allowed.has(:hang) {
      <a class="button primary" href="/crits/{id}/hang">
        <Icon name={icons.plus}/>"Hang your painting"
      </a>
    }
  </header>
  if not @crit.brief.is_blank() { <p class="brief">{@crit.brief}</p> }
  <section aria-label="Paintings">
    <h2 class="eyebrow">"Paintings"</h2>
    if @crit.cards.is_empty() { <p class="empty">"There are no paintings here yet."</p> }
    <Cards cards={@crit.cards} shows_crit={false}/>
  </section>
}
