// Which intentions came across, which were missed, and what people saw unprompted.
import icons { Icon }
import locale
import ../../src/comparison { Comparison, Tally }
import ../../src/impressions { Impression }

pub view Findings(found: Comparison, impressions: List<Impression>) {
  if found.chooser_count == 0 {
    <p class="empty">"Nobody chose words before the reveal, so there's nothing to compare."</p>
  } else {
    <div class="results">
      <hgroup>
        <h2>{headline(found.came_across.size)}</h2>
        <p class="muted">
          "{found.chooser_count.with_noun("classmate", "classmates")} chose words, so an intention needed {found.chooser_count.ceil_div(2)} of them. The line marks half."
        </p>
      </hgroup>
      <Group
        title="Came across"
        kind="across"
        tallies={found.came_across}
        impressions={impressions}
      >
        <Icon name={icons.check}/>
      </Group>
      <Group title="Missed" kind="missed" tallies={found.missed} impressions={impressions}>
        <Icon name={icons.circle_dashed}/>
      </Group>
      <Group
        title="Seen unprompted"
        kind="unprompted"
        tallies={found.unprompted}
        impressions={impressions}
      >
        <Icon name={icons.eye}/>
      </Group>
    </div>
  }
}

table headline(came_across: Int) -> Str {
  0    => "None of the three came across"
  1    => "One of the three came across"
  2    => "Two of the three came across"
  else => "All three came across"
}

view Group(
  title: Str,
  kind: Literal,
  tallies: List<Tally>,
  impressions: List<Impression>,
  children: view(),
) {
  if tallies.is_empty() { return }
  <div class="group {kind}">
    <h3 class="eyebrow">children() {title}</h3>
    <ul>
      for tally in tallies { <TallyRow tally={tally} impressions={impressions}/> }
    </ul>
  </div>
}

view TallyRow(tally: Tally, impressions: List<Impression>) {
  live pickers = impressions.filter(it => it.words?.any(word => word == tally.word) == true)

  <li>
    <span class="word">{tally.word}</span>
    <div class="bar" aria-hidden="true">
      <div style.width="{tally.picks * 100 / max(impressions.size, 1)}%"></div>
    </div>
    <span class="number">"{tally.picks} of {impressions.size}"</span>
    <small>
      if @pickers.is_empty() { "Nobody" } else { {locale.list(@pickers.map(it => it.classmate))} }
    </small>
  </li>
}
