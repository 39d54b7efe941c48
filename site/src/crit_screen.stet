// One crit: its brief, its paintings, and what there is for this person to do.
import icons { Icon }
import ../../share/stages { Stage }
import ../../src/crits
import ./cards { Cards }
import ./crit_controls { CritControls }
import ./crit_list { StageBadge }
import ./crit_tutor_panel { CritTutorPanel }
import ./layout { Shell }
import ./walking { StartLooking }
import ./word_history { WordHistory }

view CritScreen(id: Text) at "/crits/{id}" in Shell {
  live crit = await Server.crits.one(id)
  live has_summary = not @crit.summary.is_empty()

  <title>{@crit.title}</title>
  <header>
    <hgroup>
      <h1>{@crit.title}</h1>
      <p><StageBadge stage={@crit.stage}/> " {about(@crit.stage)}"</p>
    </hgroup>
    <CritControls crit={@crit}/>
    if @crit.allowed.has(:hang) {
      <a class="button primary" href="/crits/{id}/hang">
        <Icon name={icons.plus}/>"Hang your painting"
      </a>
    }
  </header>
  if not @crit.brief.is_blank() { <p class="brief">{@crit.brief}</p> }
  if @crit.was_taken_down and @crit.stage is :looking {
    <p class="alert">"Your painting was taken down, so you can't hang another in this crit."</p>
  }
  if @crit.walk is some(walk) {
    <StartLooking walk={walk}/>
  } else if @crit.roll is none and not @crit.is_on_roll and @crit.stage is not :closed {
    <p class="muted">
      "You aren't on this crit's roll, so none of its paintings needs your words."
    </p>
  }

  // The summary comes first once the crit has closed, and until then the paintings do.
  if @has_summary and @crit.stage is :closed { <WordHistory records={@crit.summary}/> }
  if @crit.allowed.has(:see_progress) { <CritTutorPanel crit_id={id}/> }
  <section aria-label="Paintings">
    <h2 class="eyebrow">"Paintings"</h2>
    if @crit.cards.is_empty() { <p class="empty">"There are no paintings here yet."</p> }
    <Cards cards={@crit.cards} shows_crit={false}/>
  </section>
  if @has_summary and @crit.stage is not :closed { <WordHistory records={@crit.summary}/> }
}

table about(stage: Stage) -> Str {
  :hanging => "Words and comments wait until a tutor begins the crit."
  :looking => "Those on the roll choose words, and anyone may discuss."
  :closed  => "Every silence has ended, and the discussion goes on."
}
