// Where a tutor sees who has yet to choose words in a thread, and ends its silence.
import locale
import widgets/dialog
import ../../src/impressions { Impression }
import ../../src/people { Person }
import ../../src/threads { Thread }
import ./students { is_in_class }

pub view ThreadTutorPanel(thread: Thread, impressions: List<Impression>) {
  live everyone = Server.people.list()

  <div class="card stack">
    <h2 class="eyebrow">"For the tutor"</h2>
    if @everyone is some(everyone) {
      awaited = everyone.filter(person => is_awaited(person, thread, impressions))
      <p class="turnout">
        <strong>"{impressions.size} of {impressions.size + awaited.size} chosen."</strong>
        if not awaited.is_empty() {
          " Still to choose: {locale.list(awaited.map(it => Text(it.name)).sorted())}."
        }
      </p>
    }
    <div>
      <button class="primary" on.click={await ask_and_end(thread, impressions.size)}>
        "End the silence"
      </button>
    </div>
  </div>
}

fn is_awaited(person: Person, thread: Thread, impressions: [Impression]) -> Bool {
  is_in_class(person)
    and thread.crit?.roll?.has(person.id) != false
    and person.id != thread.painter_id
    and not impressions.any(it => it.classmate_id == person.id)
}

fn ask_and_end(thread: Thread, chooser_count: Int) {
  consequence = if chooser_count == 0 {
    "Nobody has chosen words, so there will be nothing to compare."
  } else {
    "Words can no longer be chosen or changed."
  }

  detail = "Everyone will see what {thread.painter} sealed. {consequence} This can't be undone."
  if await dialog.confirm("End the silence?", detail: detail, accept: "Break the seal") {
    await Server.threads.end_silence(thread.id)
  }
}
