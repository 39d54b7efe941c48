// The page. Each screen is a view with an address, in one of the files that's imported here.
import calls { CallError }
import site
import widgets/dialog
import ../../share/codes { waiting_code }
import ../../src/threads
import ./account_screen
import ./crit_screen
import ./layout { Layout }
import ./open_screen
import ./people_screen
import ./portfolio_screen
import ./reset_screens
import ./set_up_screen
import ./sign_in { Welcome }
import ./spare_drafts
import ./thread_screen
import ./waiting_room { WaitingRoom }
import ./wall_screen
import ./words_screen

// A studio's computers are shared, so a half-written statement mustn't stay on one.
const config = site.Config { erase_unsent_at_sign_out: true }
claim before Server.sign_out(_) { spare_drafts.erase_spares called }

// A photo can't be added to a thread later, so no screen seals without one unless it has asked.
claim before Server.threads.open(photo: photo) { photo is not none or dialog.confirm returned true }

// This takes a screen's place if there's no such address, or if a query that the screen awaits is
// refused.
view ErrorPage(error: CallError) at else in Layout {
  // If a session has just ended, the layout is already offering a sign-in.
  if error.kind is :signed_out and not Server.session_ended {
    <Welcome/>
  } else if error.code == waiting_code {
    <WaitingRoom/>
  } else {
    <div class="dead-end">
      <h1>{error.message}</h1>
      <p><a class="button" href="/">"Back to the studio"</a></p>
    </div>
  }
}
