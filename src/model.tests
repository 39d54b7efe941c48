// Plays generated steps on the server and on a plain model of NOTES.md, and compares what each
// person is then told. The model uses none of the server's code, so keep it that way.
import calls { ExportCall }
import server/scenarios { TestClient }
import ./account { signed_in }

import ./discussion
import ./impressions
import ./main { play, restart }
import ./people { give_role, id_of }
import ./portfolio
import ./results
import ./roles
import ./state { ThreeWords }
import ./studio { Studio, meant, opening, saying, student }
import ./threads
import ./wall

// Ann paints both pictures. Tess starts as the only tutor.
type Person = ann | bo | cy | tess
type Picture = harbor | field
type Choice = all_meant | one_meant | none_meant

type Step =
  | choose(Person, Picture, Choice)
  | comment(Person, Picture)
  | remove_first_comment(Person, Picture)
  | end_silence(Person, Picture)
  | take_down(Person, Picture)
  | swap_role(Person)
  | restart

type Steps = List<Step> where it.size <= 20

table Choice.words(self) -> ThreeWords {
  :all_meant  => ["lonely", "restless", "tender"]
  :one_meant  => ["bold", "tender", "warm"]
  :none_meant => ["bold", "raw", "still"]
}

data Critique {
  id: Text,
  is_up: Bool = true,
  is_silent: Bool = true,
  has_had_response: Bool = false,
  choices: Map<Person, Choice> = Map(),
  comments: List<(Person, Text)> = [],  // Each has its author, and their seat at the time.
}

data Model { critiques: List<Critique>, is_tutor: List<Bool> = [false, false, false, true] }

fn Model.seat(self, person: Person) -> Text {
  if person is :ann { "painter" } else if @is_tutor[Int(person)] { "tutor" } else { "classmate" }
}

fn Critique.may_take_down(self, seat: Str) -> Bool {
  seat == "tutor" or (seat == "painter" and @is_silent and not @has_had_response)
}

// Returns false, having changed nothing, if the step should be refused.
fn Critique.apply(edit self, step: Step, seat: Text) -> Bool {
  if not @is_up { return false }
  may_speak = seat != "painter" or not @is_silent
  match step {
    :choose(person, _, choice) if seat == "classmate" and @is_silent => @choices[person] = choice
    :comment(person, _) if may_speak => @comments.push((person, seat))
    :remove_first_comment(_, _) if @comments.is_empty() => {}
    :remove_first_comment(person, _)
      if may_speak and (seat == "tutor" or @comments[0].0 == person) => _ = @comments.remove(0)
    :end_silence(_, _) if seat == "tutor" and @is_silent => @is_silent = false
    :take_down(_, _) if @may_take_down(seat) => @is_up = false
    else => return false
  }

  if step is :choose(_, _, _) | :comment(_, _) { @has_had_response = true }
  true
}

const words_in_play: List<Text> = ["bold", "lonely", "raw", "restless", "still", "tender", "warm"]

fn Critique.picks(self, word: Text) -> Int {
  @choices.count((_, choice) => choice.words().any(it => it == word))
}

// Says which list of the results the word should be in, or "" for none of them.
fn Critique.verdict(self, word: Text) -> Text {
  picks = @picks(word)
  if not meant.any(it => it == word) {
    return if picks > 0 { "unprompted" } else { "" }
  }

  if picks > 0 and @is_widely_seen(word) { "across" } else { "missed" }
}

fn Critique.is_widely_seen(self, word: Text) -> Bool {
  @picks(word) >= @choices.size - @picks(word)
}

fn expect_same_thread(client: TestClient, person: Person, seat: Text, critique: Critique) {
  id = critique.id
  if not critique.is_up {
    expect client.send(Server.threads.one(id)) fails e and e.kind is :not_found
    return
  }

  thread = client.send(Server.threads.one(id))
  expect thread.seat.name == seat and thread.may_take_down == critique.may_take_down(seat)
  expect thread.seal?.words
    == if person is :ann or not critique.is_silent { some(meant) } else { none }
  expect client.send(Server.discussion.list(id)).map(it => "{it.author} {it.seat.name}")
    == critique.comments.map(((author, had)) => "{author.name} {had}")

  listed = client.send(Server.impressions.list(id))
  choosers = Person.all.filter(it => critique.choices.has(it))
  expect listed.map(it => it.classmate) == choosers.map(it => Text(it.name))
  for i, chooser in choosers {
    is_open = chooser == person or not critique.is_silent
    expect listed[i].words == if is_open { critique.choices.get(chooser)?.words() } else { none }
  }

  results = client.send(Server.results.of_thread(id))
  expect (results is none) == critique.is_silent
  found = results else return
  expect found.chooser_count == critique.choices.size
  for (verdict, tallies) in [
    ("across", found.came_across),
    ("missed", found.missed),
    ("unprompted", found.unprompted),
  ] {
    expect tallies.map(it => "{it.word} {it.picks}").sorted()
      == words_in_play
        .filter(word => critique.verdict(word) == verdict)
        .map(word => "{word} {critique.picks(word)}")
  }
}

fn expect_same_totals(client: TestClient, painter_id: Text, model: Model) {
  counted = model.critiques.filter(it => it.is_up and not it.is_silent and it.choices.size > 0)
  expected = words_in_play.filter_map(word => {
    across = counted.count(it => it.verdict(word) == "across")
    missed = counted.count(it => it.verdict(word) == "missed")
    unprompted = counted.count(it => it.verdict(word) == "unprompted" and it.is_widely_seen(word))
    if across + missed + unprompted == 0 { return none }
    some("{word} {across + missed} {across} {unprompted}")
  })

  records = client.send(Server.portfolio.of_painter(painter_id)).words
  expect records.map(it => "{it.word} {it.meant} {it.came_across} {it.unprompted}").sorted()
    == expected

  wall = client.send(Server.wall.cards(none))
  for (cards, is_silent) in [(wall.silent, true), (wall.revealed, false)] {
    expect cards.map(it => it.id).sorted()
      == model.critiques
        .filter(it => it.is_up and it.is_silent == is_silent)
        .map(it => it.id)
        .sorted()
  }
}

fn play_steps(steps: [Step]) {
  play(() => {
    Studio { tess, ann, bo, id } = Studio()
    admin = signed_in("admin")
    var model = Model { critiques: [Critique { id }, Critique { id: ann.send(opening("Field")) }] }
    clients = [ann, bo, student("cy"), tess]
    for step in steps {
      match step {
        :swap_role(person) => {
          model.is_tutor[Int(person)] = not model.is_tutor[Int(person)]
          role: roles.Role = if model.is_tutor[Int(person)] { :tutor } else { :student }
          give_role(person.name, role, by: admin)
        }
        :restart => restart()
        :choose(person, picture, _)
            | :comment(person, picture)
            | :remove_first_comment(person, picture)
            | :end_silence(person, picture)
            | :take_down(person, picture) => {
          seat = model.seat(person)
          edit critique = model.critiques[Int(picture)]
          refusal = if critique.is_up { 403 } else { 404 }
          status = clients[Int(person)].post_call(call_for(step, critique, admin)).status()
          expect status == if critique.apply(step, seat) { 200 } else { refusal }
        }
      }
    }

    for person in Person.all {
      client = clients[Int(person)]
      for critique in model.critiques {
        expect_same_thread(client, person, model.seat(person), critique)
      }

      expect_same_totals(client, id_of(admin, "ann"), model)
    }
  })
}

fn call_for(step: Step, critique: Critique, reader: TestClient) -> ExportCall<()> {
  id = critique.id
  match step {
    :choose(_, _, choice) => Server.impressions.choose(id, choice.words())
    :comment(_, _) => saying(id, "Hm.")
    :remove_first_comment(_, _) if critique.is_up and not critique.comments.is_empty() =>
      Server.discussion.remove(id, reader.send(Server.discussion.list(id))[0].id)
    :remove_first_comment(_, _) => Server.discussion.remove(id, "made-up")
    :end_silence(_, _) => Server.threads.end_silence(id)
    :take_down(_, _) => Server.threads.take_down(id)
    :swap_role(_) | :restart => panic("that step isn't about a thread")
  }
}

test "the server agrees with a plain model of the rules" (steps: Steps) with scenarios {
  set_time_limit(10m)
  play_steps(steps)
}

// Generated steps seldom end both silences after much has happened.
test "the results agree with the model, whatever came before the reveal" (steps: Steps)
    with scenarios {
  set_time_limit(10m)
  kept = steps.filter(step => step is not :end_silence(_, _) | :take_down(_, _) | :swap_role(:tess))
  play_steps(kept + [Step.end_silence(:tess, :harbor), :end_silence(:tess, :field)])
}
