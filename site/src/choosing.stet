// A classmate's three words, and who has chosen theirs so far.
import avatar { Avatar }
import editing { Draft }
import locale
import ../../src/impressions { Impression, ThreeWords }
import ../../src/threads { Thread }
import ./word_picker { WordPicker, Words }

pub view MyWords(thread: Thread, chosen: ThreeWords?) {
  var is_changing = false

  <div class="card stack">
    if chosen is some(words) and not @is_changing {
      <div class="row">
        <h2 class="eyebrow">"Your three words"</h2>
        <button class="link end" on.click={@is_changing = true}>"Change my words"</button>
      </div>
      <Words words={words} aria-label="Your three words"/>
    } else {
      <h2>"What do you see?"</h2>
      <ChoosingForm thread={thread} chosen={chosen} on.close={@is_changing = false}/>
    }
  </div>
}

pub view OffRoll(chosen: ThreeWords?) {
  <div class="card stack">
    <p class="muted">"You aren't on this crit's roll, so you don't choose words in it."</p>
    if chosen is some(words) {
      <h2 class="eyebrow">"The words that you chose still count"</h2>
      <Words words={words}/>
    }
  </div>
}

view ChoosingForm(thread: Thread, chosen: ThreeWords?, on.close) {
  var draft =
    Draft<ThreeWords>.blank().preset((edit new) => if chosen is some(words) { new.set(words) })

  <form
    edits={edit @draft}
    key={thread.id}
    on.submit={
      await Server.impressions.choose(thread.id, form)
      on.close()
    }
  >
    <WordPicker
      legend="Look, then choose three. They're shown with your name only at the reveal."
      terms={thread.terms}
      words={edit @draft}
    />
    <footer>
      <button class="primary">"These are my words"</button>
      if chosen is not none {
        <button type="button" on.click={on.close()}>"Cancel"</button>
      }
    </footer>
  </form>
}

pub view Choosers(impressions: List<Impression>) {
  <div class="choosers">
    <span class="faces" aria-hidden="true">
      for impression in impressions { <Avatar name={impression.classmate}/> }
    </span>
    <p class="muted">
      names = locale.list(impressions.map(it => it.classmate))
      match impressions.size {
        0 => "Nobody has chosen words yet."
        1 => "{names} has chosen words."
        else => "{names} have chosen words."
      }
    </p>
  </div>
}
