// The list of accounts. For a player the query is refused, and they get the error page.
import icons { Icon }
import extra/data_table { DataTable }
import widgets/menus
import widgets/toasts
import ../../src/account
import ../../src/people { Person }
import ../../src/roles { Role }
import ./layout { Field, Shell }
import ./saving

view PeopleScreen() at "/people" in Shell {
  live everyone = await Server.people.list()
  live is_admin = await Server.account.is_admin()

  <title>"People"</title>
  <header>
    <hgroup>
      <h1>"People"</h1>
      <p>
        "Everyone can play. Technicians also run pools and enter counts, and admins give out roles."
      </p>
    </hgroup>
  </header>
  <PeopleTable everyone={@everyone} is_admin={@is_admin}/>
  <section><h2>"Invite someone"</h2><InvitationForm is_admin={@is_admin}/></section>
}

view PeopleTable(everyone: List<Person>, is_admin: Bool) {
  live columns = [
    data_table.column("name", "Name"),
    data_table.column("email", "Email"),
    data_table.column("role", "Role"),
    data_table.actions_column("Change"),
  ]
  live table = data_table.table(everyone, person => person.id, @columns, default_sort: "name")

  <DataTable table={@table} label="Accounts">
    view cell(person, field) {
      match field {
        "role" => <span class="row">
          {person.role.name}
          if person.is_invited { <span class="badge">"Invited"</span> }
          if person.is_disabled { <span class="badge warning">"Disabled"</span> }
        </span>
        "actions" => if person.may_change { <PersonMenu person={person} is_admin={is_admin}/> }
        else => "{@table.cell_text(person, field)}"
      }
    }
  </DataTable>
}

view PersonMenu(person: Person, is_admin: Bool) {
  <menus.Menu class="ghost icon small" aria-label="Change {person.email}">
    view label() { <Icon name={icons.ellipsis}/> }
    for role in Role.all.filter(it => is_admin and it != person.role) key role {
      <menus.MenuItem on.click={await set_role(person.id, role)}>"Make {role.name}"</menus.MenuItem>
    }
    <menus.MenuItem on.click={await set_disabled(person.id, not person.is_disabled)}>
      if person.is_disabled { "Enable" } else { "Disable" }
    </menus.MenuItem>
    if person.is_invited {
      <menus.MenuItem on.click={await Server.people.withdraw(person.id)}>
        "Withdraw the invitation"
      </menus.MenuItem>
    }
  </menus.Menu>
}

fn set_role(id: Text, role: Role) {
  await saving.carry_out(
    () => await Server.people.set_role(id, role),
    stands: _ => (await Server.people.list()).any(it => it.id == id and it.role == role),
  )
}

fn set_disabled(id: Text, is_disabled: Bool) {
  await saving.carry_out(
    () => await Server.people.set_disabled(id, is_disabled),
    stands: _ => (await Server.people.list()).any(
      it => it.id == id and it.is_disabled == is_disabled
    ),
  )
}

fn invite(name: account.UserName, email: Text, role: Role) {
  await saving.carry_out(
    () => await Server.people.invite(name, email, role),
    stands: _ => (await Server.people.list()).any(it => {
      it.email.equals_no_case_ascii(email)
        and (it.name, it.role, it.is_disabled) == (name, role, false)
    }),
  )
}

view InvitationForm(is_admin: Bool) {
  <form
    class="short-form"
    on.submit={
      await invite(form)
      form.reset()
      toasts.show("The invitation is on its way.", kind: :success)
    }
  >
    <Field label="Their name" name="name" required autocomplete="off"/>
    <Field label="Their email" name="email" type="email" required autocomplete="off"/>
    <label>
      "Their role"
      <select name="role">
        for role in Role.all.filter(it => is_admin or it is :player) key role {
          <option value={role}>{role.name}</option>
        }
      </select>
    </label>
    if is_admin {
      <p class="muted">"An admin can demote or disable any other admin, including you."</p>
    }
    <button class="primary">"Invite"</button>
  </form>
}
