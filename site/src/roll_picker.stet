// The control with which a tutor says who is on a crit's roll.
import editing { Draft }
import text_search
import widgets/combobox { MultiSelect, Option }
import ../../share/limits { most_on_roll }
import ../../src/crits { Roll }
import ../../src/people { Person }
import ./students { is_in_class }

pub view RollPicker(everyone: List<Person>, edit roll: Draft<Roll>) {
  var typed = ""
  live ids = @roll.map(id => Text(id.text()))
  live students = everyone.filter(is_in_class).sorted_by(it => it.name)
  live missing = @students.filter(it => not @ids.has(it.id))

  fn put_on_roll(ids: [Text]) {
    @roll.retain(id => ids.has(id.text()))
    for id in ids {
      if not @roll.any(other => other.text() == id) { @roll.add().set(id) }
    }
  }

  <div class="stack" style.--gap=".4rem">
    <label for="roll">"Roll"</label>
    <MultiSelect
      id="roll"
      form-part={edit @roll}
      placeholder="Type a name"
      chosen={@ids.map(id => Option { value: id, label: name_on_roll(everyone, id) })}
      options={@missing
        .filter(it => text_search.contains(it.name, @typed))
        .map(it => Option { value: it.id, label: it.name })}
      on.search={@typed = value}
      on.change={put_on_roll(value.map(it => it.value))}
    >
      // Two students can have the same name.
      view row(option) {
        "{option.label} "
        <small class="muted">
          {@students.first_where(it => it.id == option.value)?.email else ""}
        </small>
      }
    </MultiSelect>
    <div class="row">
      <p class="muted" role="status">"{@ids.size} on the roll"</p>
      if not @missing.is_empty() and @ids.size + @missing.size <= most_on_roll {
        <button
          type="button"
          class="link end"
          on.click={put_on_roll(@ids + @missing.map(it => it.id))}
        >
          "Add every student"
        </button>
      }
    </div>
  </div>
}

// Withdrawing an invitation is the only way that an account goes.
pub fn name_on_roll(everyone: [Person], id: Str) -> Text {
  person = everyone.first_where(it => it.id == id) else return "A withdrawn invitation"
  if is_in_class(person) { person.name } else { "{person.name} (no longer a student)" }
}
