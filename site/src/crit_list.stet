// Crits as the wall lists them.
import widgets/relative_time { RelativeTime }
import ../../share/stages { Stage }
import ../../src/wall { ListedCrit }

pub view CritList(crits: List<ListedCrit>) {
  <ul class="crits">
    for crit in crits {
      <li>
        <a href="/crits/{crit.id}">{crit.title}</a>
        <StageBadge stage={crit.stage}/>
        <small class="muted"><RelativeTime at={crit.set_up_at} is_past={true}/></small>
      </li>
    }
  </ul>
}

pub view StageBadge(stage: Stage) {
  match stage {
    :hanging => <span class="badge warning">"Hanging"</span>
    :looking => <span class="badge primary">"Looking"</span>
    :closed => <span class="badge">"Closed"</span>
  }
}
