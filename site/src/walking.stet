// What leads a student round a crit.
import icons { Icon }
import ../../src/walk { Walk }

pub view StartLooking(walk: Walk) {
  <div class="card walk">
    <Progress walk={walk}/>
    if walk.next_id is some(id) {
      <a class="button primary" href="/threads/{id}">
        "Start looking"<Icon name={icons.arrow_right}/>
      </a>
    }
  </div>
}

pub view NextPainting(thread_id: Text, crit_id: Text) {
  live onward = Server.walk.onward(thread_id)

  if @onward is some(some(walk)) {
    <div class="card walk">
      <Progress walk={walk}/>
      if walk.next_id is some(id) {
        <a class="button primary" href="/threads/{id}">
          "Next painting"<Icon name={icons.arrow_right}/>
        </a>
      } else {
        <a class="button" href="/crits/{crit_id}">"Back to the crit"</a>
      }
    </div>
  }
}

view Progress(walk: Walk) {
  <p role="status">
    if walk.left == 0 {
      "You've finished. No painting needs your words."
    } else {
      "{walk.left.with_noun("painting still needs", "paintings still need")} your words."
    }
  </p>
}
