// The painter's envelope, while it's sealed and once it has been opened.
import ../../src/threads { Seal, Thread }
import ./word_picker { Words }

pub view Envelope(thread: Thread) {
  <div class="paper envelope">
    <span class="wax large" aria-hidden="true"></span>
    <div>
      if thread.seal is some(seal) {
        <h2>"You're keeping silent"</h2>
        <p class="muted">"Read along. You can reply once your tutor ends the silence."</p>

        // It's folded, since a classmate may be looking over the painter's shoulder.
        <details>
          <summary>"Peek at what you sealed"</summary>
          <Words words={seal.words}/>
          <p class="statement">{seal.statement}</p>
        </details>
      } else {
        <h2>"{thread.painter} is keeping silent"</h2>
        <p class="muted">
          "A statement and three words are sealed until the tutor ends the silence."
        </p>
      }
    </div>
  </div>
}

pub view OpenedSeal(painter: Str, seal: Seal) {
  <div class="paper stack opened">
    <h2 class="eyebrow">"What {painter} sealed"</h2>
    <Words words={seal.words}/>
    <blockquote class="statement">{seal.statement}</blockquote>
  </div>
}
