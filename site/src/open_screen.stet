// The two screens on which a student seals a painting: outside any crit, and in one.
import ../../share/limits { fewest_listed_words }
import ../../src/crits
import ../../src/wall
import ../../src/word_list
import ./hand_over { HangingLinks }
import ./layout { Shell }
import ./seal_form { SealForm }

view OpenScreen() at "/open" in Shell {
  live terms = await Server.word_list.list()
  live open_crits = await Server.wall.crits_to_hang_in()

  <title>"Open a thread"</title>
  <header>
    <hgroup>
      <h1>"Open a thread"</h1>
      <p>"Say what you meant, seal it, and then let the painting do the talking."</p>
    </hgroup>
  </header>
  if @terms.size < fewest_listed_words {
    // A crit has a list of its own, so they can still hang there.
    <HangingLinks crits={@open_crits} is_preparing_photo={false}/>
    <p class="empty">"The word list is too short to choose from. Ask your tutor to add to it."</p>
  } else {
    <SealForm crit_id={none} terms={@terms}>
      view above(is_preparing_photo) {
        <HangingLinks crits={@open_crits} is_preparing_photo={is_preparing_photo}/>
      }
    </SealForm>
  }
}

view HangScreen(id: Text) at "/crits/{id}/hang" in Shell {
  live crit = await Server.crits.one(id)

  <title>"Hang your painting"</title>
  <header>
    <hgroup>
      <h1>"Hang your painting"</h1>
      <p>
        "In " <a href="/crits/{id}">{@crit.title}</a>
        ". Once the crit has begun, you can't withdraw it."
      </p>
    </hgroup>
  </header>
  if @crit.allowed.has(:hang) {
    <SealForm crit_id={id} terms={@crit.terms}/>
  } else {
    <p class="empty">"You can't hang a painting in this crit now."</p>
  }
}
