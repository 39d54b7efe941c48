// One painting's critique. The painting is on one side, and what's said of it is on the other.
import ../../src/discussion
import ../../src/impressions { Impression }
import ../../src/results
import ../../src/threads { Thread }
import ./choosing { Choosers, MyWords, OffRoll }
import ./layout { Shell }
import ./transcript { Discussion }
import ./findings { Findings }
import ./moving { MoveControl }
import ./notebook_form { Notebook }
import ./painting { Painting }
import ./seal { Envelope, OpenedSeal }
import ./take_down { TakeDownButton }
import ./thread_tutor_panel { ThreadTutorPanel }
import ./walking { NextPainting }

view ThreadScreen(id: Text) at "/threads/{id}" in Shell {
  live thread = await Server.threads.one(id)
  live chosen = await Server.impressions.list(id)
  live comparison = await Server.results.of_thread(id)
  live comments = await Server.discussion.list(id)
  var has_asked_to_read = false

  // A classmate's first impression should be their own, so the discussion waits until they've
  // chosen.
  live has_yet_to_choose = @thread.allowed.has(:choose_words) and not @chosen.any(it => it.is_mine)
  live is_folded = @has_yet_to_choose and not @has_asked_to_read

  <title>{@thread.label.title}</title>
  <div class="thread">
    <div class="easel">
      <Painting thread={@thread} comments={if @is_folded { [] } else { @comments }}/>
      <WallLabel thread={@thread}/>
      <MoveControl thread={@thread}/>
      if @thread.may_take_down { <TakeDownButton thread={@thread}/> }
    </div>
    <div class="critique">
      if @thread.revealed_at is none {
        <DuringSilence thread={@thread} impressions={@chosen}/>
      } else if @thread.seal is some(seal) {
        <OpenedSeal painter={@thread.painter} seal={seal}/>
        if @comparison is some(found) { <Findings found={found} impressions={@chosen}/> }
      }
      if @thread.crit is some(crit) and crit.is_on_roll and not @has_yet_to_choose {
        <NextPainting thread_id={id} crit_id={crit.id}/>
      }

      // A whole class's names are long enough to push the next painting off a phone's screen.
      if @thread.revealed_at is none { <Choosers impressions={@chosen}/> }
      <Discussion
        thread={@thread}
        comments={@comments}
        is_folded={@is_folded}
        on.unfold={@has_asked_to_read = true}
      />
      if @thread.allowed.has(:keep_notes) { <Notebook thread_id={id}/> }
    </div>
  </div>
}

view DuringSilence(thread: Thread, impressions: List<Impression>) {
  live my_words = impressions.first_where(it => it.is_mine)?.words

  <Envelope thread={thread}/>
  if thread.allowed.has(:choose_words) { <MyWords thread={thread} chosen={@my_words}/> }
  if thread.seat is :classmate and thread.crit?.is_on_roll == false {
    <OffRoll chosen={@my_words}/>
  }
  if thread.allowed.has(:end_silence) {
    <ThreadTutorPanel thread={thread} impressions={impressions}/>
  }
}

view WallLabel(thread: Thread) {
  <div class="wall-label">
    <h1>{thread.label.title}</h1>
    <p><a href="/painters/{thread.painter_id}">{thread.painter}</a></p>
    for i, detail in [thread.label.medium, thread.label.place] key i {
      if not detail.is_blank() { <p class="muted">{detail}</p> }
    }
    if thread.crit is some(crit) {
      <p class="muted">"In " <a href="/crits/{crit.id}">{crit.title}</a></p>
    }
  </div>
}
