// The teachers' list of accounts. For a pupil the query is refused, and they get the error page.
import editing { Draft }
import icons { Icon }
import extra/data_table { column }
import widgets/dialog
import widgets/menus
import ../../src/account
import ../../src/people { Person }
import ../../src/roles { Role }
import ../../src/state { UserName }
import ./layout { Field, Shell }

table role_words(role: Role) -> Str {
  :pupil        => "pupil"
  :teacher      => "teacher"
  :lead_teacher => "lead teacher"
}

view PeopleScreen() at "/people" in Shell {
  live everyone = await Server.people.list()
  live may_give_roles = await Server.account.is_lead_teacher()
  live columns = [
    column("name", "Name"),
    column("email", "Email"),
    column("role", "Role"),
    data_table.actions_column("Manage"),
  ]
  live table = data_table.table(@everyone, person => person.id, @columns, default_sort: "name")
  var renaming_id: Text? = none

  <title>"People"</title>
  <header>
    <hgroup><h1>"People"</h1><p>"Only those whom you invite can join the club."</p></hgroup>
  </header>
  <div class="with-aside">
    <div class="stack">
      <data_table.Table table={@table} label="People">
        view cell(person, field) {
          match field {
            "role" => <RoleCell person={person}/>
            "actions" => <PersonMenu
              person={person}
              may_give_roles={@may_give_roles}
              on.rename={@renaming_id = person.id}
            />
            else => "{@table.cell_text(person, field)}"
          }
        }
      </data_table.Table>
      <data_table.Footer table={@table}/>
    </div>
    <InvitationForm may_give_roles={@may_give_roles}/>
  </div>
  if @everyone.first_where(it => it.id == @renaming_id) is some(person) {
    <NameDialog person={person} on.close={@renaming_id = none}/>
  }
}

view RoleCell(person: Person) {
  {role_words(person.role)}
  if person.is_invited { ", invited" }
  if person.is_disabled { ", disabled" }
}

view PersonMenu(person: Person, may_give_roles: Bool, on.rename) {
  if person.may_rename {
    <menus.Menu class="ghost icon" aria-label="Manage {person.email}">
      view label() { <Icon name={icons.ellipsis}/> }
      <menus.MenuItem on.click={on.rename()}>"Correct name"</menus.MenuItem>
      if person.may_change {
        <AccountItems person={person} may_give_roles={may_give_roles}/>
      }
    </menus.Menu>
  }
}

view AccountItems(person: Person, may_give_roles: Bool) {
  for role in Role.all.filter(it => may_give_roles and it != person.role) key role {
    <menus.MenuItem on.click={await Server.people.set_role(person.id, role)}>
      "Make {role_words(role)}"
    </menus.MenuItem>
  }
  <menus.MenuItem on.click={await Server.people.set_disabled(person.id, not person.is_disabled)}>
    if person.is_disabled { "Enable" } else { "Disable" }
  </menus.MenuItem>
  if person.is_invited {
    <menus.MenuItem on.click={await Server.people.withdraw(person.id)}>
      "Cancel the invitation"
    </menus.MenuItem>
  }
}

view NameDialog(person: Person, on.close) {
  var draft = Draft.of(UserName(person.name))

  <dialog.Dialog aria-label="Correct a name" on.close={on.close()}>
    <form
      edits={edit @draft}
      key={person.id}
      on.submit={
        await Server.people.rename(person.id, form)
        await on.close()
      }
    >
      <hgroup><h2>"Correct a name"</h2><p>{person.email}</p></hgroup>
      <Field label="Name" value={edit @draft} required autofocus autocomplete="off"/>
      <footer>
        <button class="primary">"Save name"</button>
        <button type="button" on.click={on.close()}>"Cancel"</button>
      </footer>
    </form>
  </dialog.Dialog>
}

view InvitationForm(may_give_roles: Bool) {
  <form
    class="card"
    on.submit={
      await Server.people.invite(form)
      form.reset()
    }
  >
    <h2>"Invite someone"</h2>
    <Field label="Their name" name="name" required autocomplete="off"/>
    <Field label="Their email" name="email" type="email" required autocomplete="off"/>
    <label>
      "Their role"
      <select name="role">
        for role in Role.all.filter(it => may_give_roles or it is :pupil) key role {
          <option value={role}>{role_words(role)}</option>
        }
      </select>
    </label>
    if may_give_roles {
      <p class="muted">"A lead teacher can demote or disable any other, including you."</p>
    }
    <button class="primary">"Invite"</button>
  </form>
}
