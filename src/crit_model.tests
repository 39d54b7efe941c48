// Plays generated steps in one crit, on the server and on a plain model of NOTES.md, and compares
// what each person is then told. The model uses none of the server's code, so keep it that way.
import calls { Edit }
import server/scenarios { TestClient }
import ./account { signed_in }
import ./crits
import ./impressions
import ./main { play, restart }
import ./moves
import ./people { give_role, id_of }
import ./progress
import ./roles
import ./state { ThreeWords }
import ./studio { meant, opening, roll_of, saying, setting_up, student }
import ./threads
import ./wall
import ./word_list

// Tess starts as the only tutor, and Ann, Ben and Cat as the roll.
type Person = ann | ben | cat | dev | tess
type Painter = ann | ben | cat | dev
type Choice = all_meant | one_meant | none_meant

// In those that name a Painter second, it's the painting that they have up, if any.
type Step =
  | hang(Painter)
  | choose(Painter, Painter, Choice)
  | comment(Person, Painter)
  | end_silence(Person, Painter)
  | take_down(Person, Painter, was_warned: Bool)
  | swap_on_roll(Person, Painter)
  | begin(Person)
  | close(Person)
  | swap_role(Painter)
  | restart
  | outside(OutsideStep)

// These are about the last thread that the Painter opened outside the crit, until it's moved.
type OutsideStep =
  | open(Painter)
  | choose(Painter, Painter)
  | comment(Person, Painter)
  | end_silence(Painter)
  | move(Person, Painter)
  | swap_word

type Steps = List<Step> where it.size <= 20
type Pairs = List<(OutsideStep, Step)> where it.size <= 10

table Choice.words(self) -> ThreeWords {
  :all_meant  => ["lonely", "restless", "tender"]
  :one_meant  => ["bold", "tender", "warm"]
  :none_meant => ["bold", "raw", "still"]
}

const words_in_play: List<Text> = ["bold", "lonely", "raw", "restless", "still", "tender", "warm"]

data Painting {
  id: Text,
  painter: Text,
  is_silent: Bool = true,
  choices: Map<Text, Choice> = Map(),
  has_comment: Bool = false,
  has_crits_list: Bool = true,
}

// People go by their names.
data Model {
  stage: Text = "hanging",
  tutors: List<Text> = ["tess"],
  roll: List<Text> = ["ann", "ben", "cat"],
  paintings: List<Painting> = [],
  sealed_since_beginning: List<Text> = [],
  outside: Map<Text, Painting> = Map(),  // by painter
  has_extra_word: Bool = false,
}

fn Step.actor(self) -> Text {
  match self {
    :hang(painter) | :choose(painter, _, _) => painter.name
    :comment(person, _) | :end_silence(person, _) | :take_down(person, _, _) => person.name
    :swap_on_roll(person, _) | :begin(person) | :close(person) => person.name
    :outside(:open(painter) | :choose(painter, _)) => painter.name
    :outside(:comment(person, _) | :move(person, _)) => person.name
    :swap_role(_) | :restart | :outside(:end_silence(_) | :swap_word) => "admin"
  }
}

fn swap(edit names: List<Text>, name: Text) {
  if names.has(name) { names.retain(it => it != name) } else { names.push(name) }
}

fn Model.place_of(self, painter: Str) -> Size? {
  @paintings.find_where(it => it.painter == painter)
}

fn Model.takes_part(self, name: Text) -> Bool { @roll.has(name) and not @tutors.has(name) }

fn Model.may_choose(self, name: Text, painting: Painting) -> Bool {
  @stage == "looking" and @takes_part(name) and painting.painter != name and painting.is_silent
}

fn Model.may_hang(self, name: Text) -> Bool {
  @takes_part(name)
    and @stage != "closed"
    and @place_of(name) is none
    and not @sealed_since_beginning.has(name)
}

fn Model.may_move(self, name: Text, thread: Painting) -> Bool {
  (name == thread.painter or @tutors.has(name))
    and thread.is_silent
    and @may_hang(thread.painter)
    and thread.has_crits_list
    and (@stage == "looking" or (thread.choices.size == 0 and not thread.has_comment))
    and thread.choices.all((chooser, _) => @roll.has(chooser))
}

fn Model.apply_outside(edit self, step: OutsideStep, actor: Text, new_id: Text) -> Bool {
  match step {
    :open(_) => {
      if @tutors.has(actor) { return false }
      @outside[actor] = Painting { id: new_id, painter: actor, has_crits_list: not @has_extra_word }
    }
    :choose(_, painter) => {
      edit thread = @outside.get(painter.name) else return false
      if @tutors.has(actor) or actor == painter.name or not thread.is_silent { return false }
      thread.choices[actor] = :one_meant
    }
    :comment(_, painter) => {
      edit thread = @outside.get(painter.name) else return false
      if actor == painter.name and thread.is_silent { return false }
      thread.has_comment = true
    }
    :end_silence(painter) => {
      edit thread = @outside.get(painter.name) else return false
      if not thread.is_silent { return false }
      thread.is_silent = false
    }
    :move(_, painter) => {
      thread = copy (@outside.get(painter.name) else return false)
      if not @may_move(actor, thread) { return false }
      _ = @outside.swap_remove(painter.name)
      @paintings.push(thread)
    }
    :swap_word => @has_extra_word = not @has_extra_word
  }

  true
}

// Returns false, having changed nothing, if the step should be refused.
fn Model.apply(edit self, step: Step, new_id: Text) -> Bool {
  actor = step.actor()
  is_tutor = @tutors.has(actor)
  may_run = is_tutor
    and @stage != "closed"
    and not @paintings.any(it => it.painter == actor and it.is_silent)
  match step {
    :hang(_) => {
      if not @may_hang(actor) { return false }
      @paintings.push(Painting { id: new_id, painter: actor })
    }
    :choose(_, painter, choice) => {
      at = @place_of(painter.name) else return false
      if not @may_choose(actor, @paintings[at]) { return false }
      @paintings[at].choices[actor] = choice
    }
    :comment(_, painter) => {
      at = @place_of(painter.name) else return false
      return @stage != "hanging" and not (painter.name == actor and @paintings[at].is_silent)
    }
    :end_silence(_, painter) => {
      at = @place_of(painter.name) else return false
      if @stage == "hanging" or not is_tutor or painter.name == actor { return false }
      if not @paintings[at].is_silent { return false }
      @paintings[at].is_silent = false
    }
    :take_down(_, painter, was_warned) => {
      if @stage == "looking" and not was_warned { return false }
      at = @place_of(painter.name) else return false
      if not (if painter.name == actor { @stage == "hanging" } else { is_tutor }) { return false }
      _ = @paintings.remove(at)
    }
    :swap_on_roll(_, painter) => {
      is_possible = if @roll.has(painter.name) {
        @roll.size > 2
      } else {
        not @tutors.has(painter.name)
      }

      if not (may_run and is_possible) { return false }
      swap(edit @roll, painter.name)
    }
    :begin(_) if may_run and @stage == "hanging" and not @paintings.is_empty() => @stage = "looking"
    :close(_) if may_run and @stage == "looking" => {
      @stage = "closed"
      for edit painting in @paintings { painting.is_silent = false }
    }
    :begin(_) | :close(_) => return false
    :swap_role(painter) => swap(edit @tutors, painter.name)
    :restart => {}
    :outside(other) => if not @apply_outside(other, actor, new_id) { return false }
  }

  if @stage != "hanging" { @sealed_since_beginning += @paintings.map(it => it.painter) }
  true
}

fn Model.summary(self) -> List<Text> {
  counted = @paintings.filter(it => not it.is_silent and it.choices.size > 0)
  words_in_play.filter_map(word => {
    seen = counted.count(painting => {
      picks = painting.choices.count((_, choice) => choice.words().any(it => it == word))
      picks >= painting.choices.size - picks
    })

    was_meant = meant.any(it => it == word)
    if was_meant and not counted.is_empty() { return some("{word} {counted.size} {seen} 0") }
    if seen > 0 { some("{word} 0 0 {seen}") } else { none }
  })
}

fn expect_same_crit(client: TestClient, name: Text, id: Text, model: Model) {
  crit = client.send(Server.crits.one(id))
  expect crit.stage.name == model.stage
  expect crit.cards.map(it => (it.id, it.revealed_at is none, Int(it.chooser_count)))
    == model.paintings.map(it => (it.id, it.is_silent, Int(it.choices.size)))
  expect crit.summary.map(it => "{it.word} {it.meant} {it.came_across} {it.unprompted}").sorted()
    == model.summary()

  start = (model.place_of(name) else -1) + 1
  round = model.paintings[start..] + model.paintings[..start]
  needed =
    round.filter(it => model.may_choose(name, it) and not it.choices.has(name)).map(it => it.id)
  expect crit.cards.filter(it => it.needs_my_words).map(it => it.id)
    == model.paintings.map(it => it.id).filter(it => needed.has(it))
  expect (crit.walk is not none) == (model.stage == "looking" and model.takes_part(name))
  if crit.walk is some(walk) {
    expect walk.left == needed.size and walk.next_id == needed.first()
  }

  expect client.send(Server.wall.crits_to_hang_in()).any(it => it.id == id) == model.may_hang(name)
  for _, thread in model.outside {
    offered = client.send(Server.moves.destinations(thread.id)) catch e {
      expect e.kind is :forbidden
      []
    }

    expect offered.any(it => it.misfit is none) == model.may_move(name, thread)
  }
}

// Returns whether the server accepted the step, and the id of any thread that it opened.
fn send(step: Step, client: TestClient, admin: TestClient, id: Text, model: Model) -> (Bool, Text) {
  status = match step {
    :hang(_) | :outside(:open(_)) => {
      crit_id = if step is :hang(_) { some(id) } else { none }
      opened = client.send(opening("Harbor", crit_id: crit_id)) catch _ { return (false, "") }
      return (true, opened)
    }
    :outside(:choose(_, painter)) => client.post_call(
      Server.impressions.choose(model.outside_of(painter), Choice.one_meant.words())
    ).status()
    :outside(:comment(_, painter)) =>
      client.post_call(saying(model.outside_of(painter), "Hm.")).status()
    :outside(:end_silence(painter)) =>
      client.post_call(Server.threads.end_silence(model.outside_of(painter))).status()
    :outside(:move(_, painter)) =>
      client.post_call(Server.moves.move_in(model.outside_of(painter), id)).status()
    :outside(:swap_word) if model.has_extra_word =>
      client.post_call(Server.word_list.remove("wry")).status()
    :outside(:swap_word) => client.post_call(Server.word_list.add("wry", "")).status()
    :choose(_, painter, choice) =>
      client.post_call(Server.impressions.choose(model.thread_of(painter), choice.words())).status()
    :comment(_, painter) => client.post_call(saying(model.thread_of(painter), "Hm.")).status()
    :end_silence(_, painter) =>
      client.post_call(Server.threads.end_silence(model.thread_of(painter))).status()
    :take_down(_, painter, was_warned) =>
      client.post_call(Server.threads.take_down(model.thread_of(painter), was_warned)).status()
    :swap_on_roll(_, painter) => {
      var names = copy model.roll
      swap(edit names, painter.name)
      roll = crits.Roll.of(names.map(name => id_of(admin, name))) else return (false, "")
      was = roll_of(admin, model.roll.map(name => name[..]))
      client.post_call(Server.crits.change_roll(id, Edit.of(was, roll))).status()
    }
    :begin(_) => client.post_call(Server.crits.begin(id)).status()
    :close(_) => client.post_call(Server.crits.close(id)).status()
    :swap_role(painter) => {
      role: roles.Role = if model.tutors.has(painter.name) { :student } else { :tutor }
      give_role(painter.name, role, by: admin)
      200
    }
    :restart => {
      restart()
      200
    }
  }

  expect status < 500
  (status == 200, "")
}

fn Model.thread_of(self, painter: Painter) -> Text {
  @paintings.first_where(it => it.painter == painter.name)?.id else "made-up"
}

fn Model.outside_of(self, painter: Painter) -> Text {
  @outside.get(painter.name)?.id else "made-up"
}

fn play_steps(steps: [Step]) {
  play(() => {
    clients = Map.of(Person.all, person => (Text(person.name), student(person.name)))
    admin = signed_in("admin")
    give_role("tess", :tutor)
    admin.send(Server.word_list.add_suggested())
    id = admin.send(setting_up("Night", roll_of(admin, ["ann", "ben", "cat"])))
    var model = Model {}
    for step in steps {
      (is_accepted, new_id) = send(step, clients.get(step.actor()) else admin, admin, id, model)
      expect is_accepted == model.apply(step, new_id)
    }

    for name, client in clients { expect_same_crit(client, name, id, model) }
    grid = admin.send(Server.progress.of_crit(id)).paintings
    expect grid.map(it => it.chooser_ids.sorted())
      == model.paintings.map(it => it.choices.keys().map(name => id_of(admin, name)).sorted())
  })
}

test "a crit agrees with a plain model of the rules" (steps: Steps) with scenarios {
  set_time_limit(10m)
  play_steps(steps)
}

// Generated steps seldom get a crit far by themselves.
test "a crit that has begun agrees with the model, and so does one that then closes" (
  looking: Steps,
  closed: Steps?,
) with scenarios {
  set_time_limit(10m)
  begun: List<Step> = [:hang(:ben), :hang(:ann), :begin(:tess), :choose(:cat, :ann, :one_meant)]
  ending = closed.map(steps => [Step.close(:tess)] + steps) else []
  play_steps(begun + looking.filter(step => step is not :close(_)) + ending)
}

test "moves agree with the model, before a crit begins and after" (pairs: Pairs, begins: Bool)
    with scenarios {
  set_time_limit(10m)
  opened = Painter.all.map(painter => Step.outside(:open(painter)))
  begun: List<Step> = if begins { [:outside(:move(:ben, :ben)), :begin(:tess)] } else { [] }
  mixed = pairs.flat_map(pair => [Step.outside(pair.0), pair.1])
  play_steps(opened + begun + mixed + [Step.outside(:move(:tess, :ann))])
}
