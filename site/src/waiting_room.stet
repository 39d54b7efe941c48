// What someone sees between joining and being let in.
import ../../src/account

pub view WaitingRoom() {
  // The screen's own queries are refused, so this asks until they'd be answered.
  task enter_once_let_in {
    loop {
      await sleep(3s)
      me = await Server.account.me() catch _ { continue }
      if me.role != :waiting { Nav.reload() }
    }
  }

  <div class="dead-end">
    <title>"Waiting to be let in"</title>
    <span class="wax large" aria-hidden="true"></span>
    <h1>"You're at the studio door"</h1>
    <p class="muted">"Ask your tutor to let you in. This page opens by itself once they have."</p>
  </div>
}
