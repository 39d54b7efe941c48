// The first screen has the crits, the silent paintings, and then those that were revealed.
import icons { Icon }
import ../../src/account
import ../../src/wall
import ./cards { Cards }
import ./crit_list { CritList }
import ./layout { Shell }
import ./reminders { TutorReminders }

view WallScreen(before: Text? = none) at "/" in Shell {
  live hung = await Server.wall.cards(before)
  live me = await Server.account.me()

  <title>"The studio wall"</title>
  <header>
    <h1>"The studio wall"</h1>
    if @hung.may_open_thread {
      <a class="button primary" href="/open"><Icon name={icons.plus}/>"Open a thread"</a>
    }
    if @hung.may_set_up_crit {
      <a class="button primary" href="/set-up"><Icon name={icons.plus}/>"Set up a crit"</a>
    }
  </header>
  if @me.is_tutor { <TutorReminders/> }
  if before is none and not @hung.crits.is_empty() {
    <section aria-label="Crits">
      <h2 class="eyebrow">"Crits"</h2>
      <CritList crits={@hung.crits}/>
    </section>
  }
  if before is none {
    <section aria-label="In silence">
      <h2 class="eyebrow">"In silence"</h2>
      if @hung.silent.is_empty() {
        <p class="empty">"No painting is waiting to be looked at."</p>
      }
      <Cards cards={@hung.silent}/>
    </section>
  }
  if not @hung.revealed.is_empty() {
    <section aria-label="Revealed">
      <h2 class="eyebrow">"Revealed"</h2>
      <Cards cards={@hung.revealed}/>
    </section>
  }
  <nav class="row" aria-label="Pages">
    if before is not none { <a href="/">"Back to the latest"</a> }
    if @hung.earlier is some(earlier) {
      <a class="end" href="/?before={earlier}">"Earlier critiques"</a>
    }
  </nav>
}
