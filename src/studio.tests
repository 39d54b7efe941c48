// Helpers that set a studio up for the other files' scenes.
import calls { ExportCall }
import server/scenarios { TestClient }
import ./account { joined, signed_in }
import ./people { id_of, invited }
import ./state { CommentText, Label, Statement, ThreeWords, Title }
import ./threads { NewThread, Photo, Seal }
import ./word_list
import ./discussion

// Has someone join, and lets them in.
pub fn student(name: Str) -> TestClient {
  (newcomer, admin) = (joined(name), signed_in("admin"))
  admin.send(Server.people.let_in(id_of(admin, name)))
  newcomer
}

pub const meant: ThreeWords = ["lonely", "restless", "tender"]
pub const statement: Statement = "It's the harbor on the night my father left."

pub fn opening(
  title: Title,
  words: ThreeWords = meant,
  text: Statement = statement,
  photo: Photo? = none,
) -> ExportCall<Text> {
  label = Label { title, medium: "Oil on linen", place: "North wall" }
  Server.threads.open(photo, NewThread { label, seal: Seal { statement: text, words } })
}

pub fn saying(thread_id: Text, text: CommentText) -> ExportCall<()> {
  Server.discussion.post(thread_id, none, none, text)
}

// Tess is the tutor, and has listed the suggested words. Ann has opened the thread `id` about her
// painting, and Bo is her classmate.
pub data Studio { tess: TestClient, ann: TestClient, bo: TestClient, id: Text }

pub fn Studio.new() -> Studio {
  (tess, ann) = (invited("tess", :tutor).0, student("ann"))
  tess.send(Server.word_list.add_suggested())
  id = ann.send(opening("Harbor"))
  Studio { tess, ann, bo: student("bo"), id }
}
