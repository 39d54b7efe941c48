// One crit: its brief, its paintings, and what there is for this person to do.
import ../../src/crits
import ./crit_controls { CritControls }
import ./crit_list { StageBadge }
import ./layout { Shell }

view CritScreen(id: Text) at "/crits/{id}" in Shell {
  live crit = await Server.crits.one(id)

  <title>{@crit.title}</title>
  <header>
    <hgroup>
      <h1>{@crit.title}</h1>
      <p><StageBadge stage={@crit.stage}/></p>
    </hgroup>
    <CritControls crit={@crit}/>
  </header>
  if not @crit.brief.is_blank() { <p class="brief">{@crit.brief}</p> }
}
