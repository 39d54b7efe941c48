// Where a tutor sees who hasn't hung in a crit, and who has chosen words for each painting.
import fields
import extra/data_table
import ../../src/people { Person }
import ../../src/progress { Painting, Progress }
import ./students { is_in_class }

pub view CritTutorPanel(crit_id: Text) {
  live progress = Server.progress.of_crit(crit_id)
  live everyone = Server.people.list()

  <section aria-label="For the tutor">
    <h2 class="eyebrow">"For the tutor"</h2>
    if @progress is some(progress) and @everyone is some(everyone) {
      by_name = everyone.sorted_by(it => it.name)
      <Unhung progress={progress} everyone={by_name}/>
      if not progress.paintings.is_empty() { <Grid progress={progress} everyone={by_name}/> }
    }
  </section>
}

fn takes_part(person: Person, progress: Progress) -> Bool {
  is_in_class(person) and progress.roll.has(person.id)
}

view Unhung(progress: Progress, everyone: List<Person>) {
  live taken_down = everyone.filter(it => progress.taken_down.has(it.id))
  live unhung = everyone.filter(person => {
    takes_part(person, progress)
      and not progress.taken_down.has(person.id)
      and not progress.paintings.any(it => it.painter_id == person.id)
  })

  <p class="unhung">
    if @unhung.is_empty() {
      "Everyone on the roll has hung."
    } else {
      <strong>"Not hung: "</strong>
      <Names people={@unhung}/>
    }
  </p>
  if not @taken_down.is_empty() {
    <p class="unhung"><strong>"Taken down: "</strong> <Names people={@taken_down}/></p>
  }
}

view Names(people: List<Person>) {
  for i, person in people {
    if i > 0 { ", " }
    <a href="/painters/{person.id}">{person.name}</a>
  }
}

// ## The grid

// `left` is how many paintings still need their words.
data Student { key id: Text, name: Text, takes_part: Bool, left: Size }

Student is fields.Fields

table Mark | sign: Str | label: Str {
  chosen   | "✓"       | "Has chosen"
  awaited  | "○"       | "Still to choose"
  own      | "■"       | "Their own"
  excused  | "–"       | "Not awaited"
}

fn mark(painting: Painting, student_id: Text, is_taking_part: Bool) -> Mark {
  if painting.chooser_ids.has(student_id) { return :chosen }
  if painting.painter_id == student_id { return :own }
  if is_taking_part and painting.is_silent { :awaited } else { :excused }
}

// Someone who has left the roll keeps their row if they chose any words, since those still count.
fn students(progress: Progress, everyone: [Person]) -> List<Student> {
  everyone.filter_map(person => {
    is_taking_part = takes_part(person, progress)
    marks = progress.paintings.map(it => mark(it, person.id, is_taking_part))
    if not is_taking_part and not marks.has(:chosen) { return none }
    left = marks.count(it => it is :awaited)
    some(Student { id: person.id, name: person.name, takes_part: is_taking_part, left })
  })
}

// A painting's column goes by its thread's id.
fn columns(paintings: [Painting]) -> List<data_table.Column> {
  var all = List<data_table.Column>()
  all.push(data_table.column("name", "Student"))
  all.push(data_table.column("left", "To do"))
  for it in paintings {
    all.push(data_table.column(it.id, it.title, cell_class: "mark", has_data: false))
  }

  all
}

view Grid(progress: Progress, everyone: List<Person>) {
  live rows = students(progress, everyone)
  live shown = columns(progress.paintings)
  live table = data_table.table(@rows, student => student.id, @shown, is_paged: false)

  <data_table.Table table={@table} label="Who has chosen" cards={false} class="pin-first choices">
    view header(index, column) {
      if progress.paintings.first_where(it => it.id == column.field) is some(painting) {
        <th scope="col" class="painting">
          <div title="{painting.title}, by {painting.painter}">
            <a class="word" href="/threads/{painting.id}">{painting.title}</a>
            <a href="/painters/{painting.painter_id}">{painting.painter}</a>
          </div>
        </th>
      } else {
        <data_table.Header table={@table} index={index} column={column}/>
      }
    }
    view cell(student, field) {
      if progress.paintings.first_where(it => it.id == field) is some(painting) {
        found = mark(painting, student.id, student.takes_part)
        <span class={found.name} role="img" aria-label={found.label}>{found.sign}</span>
      } else if field == "name" {
        <a class="student" href="/painters/{student.id}">{student.name}</a>
      } else if student.takes_part {
        "{student.left}"
      } else {
        <abbr title="Off the roll, or no longer a student">"off"</abbr>
      }
    }
  </data_table.Table>
  <p class="row muted key">
    for it in Mark.all {
      <span><span class={it.name}>{it.sign}</span> " {it.label}"</span>
    }
  </p>
}
