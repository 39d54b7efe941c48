// Helpers that set a studio up for the other files' scenes.
import calls { Edit, ExportCall }
import server/scenarios { TestClient }
import ./account { joined, signed_in }
import ./crits { NewCrit, Roll }
import ./moves
import ./people { id_of, invited }
import ./state { CommentText, Label, Statement, ThreeWords, Title, Word }
import ./threads { NewThread, Photo, Seal }
import ./word_list
import ./discussion

// Has someone join, and lets them in.
pub fn student(name: Str) -> TestClient {
  (newcomer, admin) = (joined(name), signed_in("admin"))
  admin.send(Server.people.let_in(id_of(admin, name)))
  newcomer
}

pub const meant: ThreeWords = ["lonely", "restless", "tender"]
pub const statement: Statement = "It's the harbor on the night my father left."

pub fn opening(
  title: Title,
  words: ThreeWords = meant,
  text: Statement = statement,
  photo: Photo? = none,
  crit_id: Text? = none,
) -> ExportCall<Text> {
  label = Label { title, medium: "Oil on linen", place: "North wall" }
  Server.threads.open(crit_id, photo, NewThread { label, seal: Seal { statement: text, words } })
}

pub fn saying(thread_id: Text, text: CommentText) -> ExportCall<()> {
  Server.discussion.post(thread_id, none, none, text)
}

// Tess is the tutor, and has listed the suggested words. Ann has opened the thread `id` about her
// painting, and Bo is her classmate.
pub data Studio { tess: TestClient, ann: TestClient, bo: TestClient, id: Text }

pub fn Studio.new() -> Studio {
  (tess, ann) = (invited("tess", :tutor).0, student("ann"))
  tess.send(Server.word_list.add_suggested())
  id = ann.send(opening("Harbor"))
  Studio { tess, ann, bo: student("bo"), id }
}

// ## Crits

pub fn setting_up(title: Title, ids: List<Text>) -> ExportCall<Text> {
  roll = Roll.of(ids) else panic("that isn't a roll")
  Server.crits.set_up(NewCrit { title, brief: "Paint what you see after dark.", roll })
}

pub fn roll_of(tutor: TestClient, names: [Str]) -> Roll {
  Roll.of(names.map(name => id_of(tutor, name))) else panic("that isn't a roll")
}

// Tess is the tutor, and has set up the crit `id`, called Night. Everyone but Fay is on its roll.
pub data Class {
  tess: TestClient,
  ann: TestClient,
  ben: TestClient,
  cat: TestClient,
  dev: TestClient,
  eve: TestClient,
  fay: TestClient,
  id: Text,
}

pub fn Class.new() -> Class {
  tess = invited("tess", :tutor).0
  listed: List<Word> = ["airy", "bold", "heavy", "lonely", "raw", "restless", "still", "tender"]
  for word in listed { tess.send(Server.word_list.add(word, "")) }

  (ann, ben, cat) = (student("ann"), student("ben"), student("cat"))
  (dev, eve, fay) = (student("dev"), student("eve"), student("fay"))
  id = tess.send(setting_up("Night", roll_of(tess, ["ann", "ben", "cat", "dev", "eve"])))
  Class { tess, ann, ben, cat, dev, eve, fay, id }
}

// The same, but with just Ann, Ben, Cat and Dev on the roll.
pub fn class_of_four() -> Class {
  class = Class()
  _ = class.tess.send(class.changing_roll(["ann", "ben", "cat", "dev"]))
  class
}

pub fn Class.changing_roll(self, names: [Str]) -> ExportCall<Roll> {
  saved = @tess.send(Server.crits.one(@id)).roll else panic("a tutor sees the roll")
  Server.crits.change_roll(@id, Edit.of(saved, roll_of(@tess, names)))
}

pub fn Class.hanging(self, title: Title, words: ThreeWords = meant) -> ExportCall<Text> {
  opening(title, words: words, crit_id: @id)
}

pub fn Class.moving(self, thread_id: Text) -> ExportCall<()> {
  Server.moves.move_in(thread_id, @id)
}

// Returns the titles of the crit's paintings, in hanging order.
pub fn Class.order(self) -> List<Text> {
  @fay.send(Server.crits.one(@id)).cards.map(card => Text(card.label.title))
}

// Ann, Ben and Cat hang their paintings, and Tess begins the crit. Returns the threads' ids.
pub fn Class.begin(self) -> (Text, Text, Text) {
  harbor = @ann.send(@hanging("Harbor"))
  depot = @ben.send(@hanging("Depot", words: ["airy", "bold", "raw"]))
  sink = @cat.send(@hanging("Sink", words: ["heavy", "lonely", "still"]))
  @tess.send(Server.crits.begin(@id))
  (harbor, depot, sink)
}
