// The tutor's list of accounts. For anyone else the query is refused, and they get the error page.
import editing { Draft }
import icons { Icon }
import extra/data_table
import widgets/dialog
import widgets/menus
import ../../src/account
import ../../src/people { Person }
import ../../src/roles { Role }
import ./layout { Field, Shell }

const columns = [
  data_table.column("name", "Name"),
  data_table.column("email", "Email"),
  data_table.column("role", "Role"),
  data_table.actions_column("Actions", width: 150),
]

view PeopleScreen() at "/people" in Shell {
  live everyone = await Server.people.list()
  live me = await Server.account.me()
  live is_admin = @me.role is :admin
  live table =
    data_table.table(@everyone, person => person.id, columns, default_sort: "role", is_paged: false)

  <title>"People"</title>
  <header>
    <hgroup>
      <h1>"People"</h1>
      <p>"Give students this site's address, and let each one in here. Or invite them by email."</p>
    </hgroup>
  </header>
  <data_table.Table table={@table} label="People">
    view cell(person, field) {
      match field {
        "role" => <RoleBadges person={person}/>
        "actions" => <PersonActions person={person} is_admin={@is_admin}/>
        else => "{@table.cell_text(person, field)}"
      }
    }
  </data_table.Table>
  <InviteForm is_admin={@is_admin}/>
}

view RoleBadges(person: Person) {
  <span class="badge" class.warning={person.role is :waiting}>{person.role.name}</span>
  if person.is_invited { <span class="muted">" invited"</span> }
  if person.is_disabled { <span class="muted">" disabled"</span> }
}

view PersonActions(person: Person, is_admin: Bool) {
  var is_renaming = false

  <div class="row" style.justify-content="end" style.flex-wrap="nowrap">
    if person.role is :waiting and not person.is_disabled {
      <button
        class="small"
        aria-label="Let {person.email} in"
        on.click={await Server.people.let_in(person.id)}
      >
        "Let in"
      </button>
    }
    <menus.Menu class="ghost icon small" aria-label="Change {person.email}">
      view label() { <Icon name={icons.ellipsis}/> }
      <menus.MenuItem on.click={@is_renaming = true}>"Rename"</menus.MenuItem>
      if person.may_change { <AccountItems person={person} is_admin={is_admin}/> }
    </menus.Menu>
  </div>
  if @is_renaming {
    <RenameDialog person={person} on.close={@is_renaming = false}/>
  }
}

view AccountItems(person: Person, is_admin: Bool) {
  for role in Role.all.filter(it => is_admin and it != :waiting and it != person.role) key role {
    <menus.MenuItem on.click={Server.people.set_role(person.id, role)}>
      "Make {role.name}"
    </menus.MenuItem>
  }
  <menus.MenuItem on.click={Server.people.set_disabled(person.id, not person.is_disabled)}>
    if person.is_disabled { "Enable" } else { "Disable" }
  </menus.MenuItem>
  if person.is_invited {
    <menus.MenuItem on.click={Server.people.withdraw(person.id)}>
      "Withdraw the invitation"
    </menus.MenuItem>
  }
}

view RenameDialog(person: Person, on.close) {
  var draft = Draft.of(person.name)

  <dialog.Dialog aria-label="Rename" on.close={on.close()}>
    <form
      edits={edit @draft}
      key={person.id}
      on.submit={
        await Server.people.rename(person.id, form)
        on.close()
      }
    >
      <Field label="New name" value={edit @draft} required autofocus/>
      <footer>
        <button type="button" on.click={on.close()}>"Cancel"</button>
        <button class="primary">"Save"</button>
      </footer>
    </form>
  </dialog.Dialog>
}

view InviteForm(is_admin: Bool) {
  <form
    class="card short-form"
    on.submit={
      await Server.people.invite(form)
      form.reset()
    }
  >
    <h2>"Invite someone"</h2>
    <Field label="Their name" name="name" required autocomplete="off"/>
    <Field label="Their email" name="email" type="email" required autocomplete="off"/>
    <label>
      "Their role"
      <select name="role">
        for role in Role.all.filter(it => it is :student or (is_admin and it != :waiting))
            key role {
          <option value={role}>{role.name}</option>
        }
      </select>
    </label>
    if is_admin {
      <p class="muted">"An admin can demote or disable any other admin, including you."</p>
    }
    <button class="primary">"Invite"</button>
  </form>
}
