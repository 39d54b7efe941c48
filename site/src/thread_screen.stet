// One painting's critique. The painting is on one side, and what's said of it is on the other.
import widgets/dialog
import ../../src/threads { Thread }
import ./layout { Shell }
import ./seal { Envelope, OpenedSeal }

view ThreadScreen(id: Text) at "/threads/{id}" in Shell {
  live thread = await Server.threads.one(id)

  <title>{@thread.label.title}</title>
  <div class="thread">
    <div class="easel">
      <WallLabel thread={@thread}/>
    </div>
    <div class="critique">
      if @thread.revealed_at is none {
        <Envelope thread={@thread}/>
      } else if @thread.seal is some(seal) {
        <OpenedSeal painter={@thread.painter} seal={seal}/>
      }
      if @thread.allowed.has(:end_silence) { <EndSilenceButton thread={@thread}/> }
    </div>
  </div>
}

view WallLabel(thread: Thread) {
  <div class="wall-label">
    <h1>{thread.label.title}</h1>
    <p><strong>{thread.painter}</strong></p>
    for i, detail in [thread.label.medium, thread.label.place] key i {
      if not detail.is_blank() { <p class="muted">{detail}</p> }
    }
  </div>
}

view EndSilenceButton(thread: Thread) {
  <button
    class="primary"
    on.click={
      detail = "Everyone will see what {thread.painter} sealed. This can't be undone."
      if await dialog.confirm("End the silence?", detail: detail, accept: "Break the seal") {
        await Server.threads.end_silence(thread.id)
      }
    }
  >
    "End the silence"
  </button>
}
