// The head guide's list of accounts. For anyone else the query is refused, and they get the error
// page.
import icons { Icon }
import extra/data_table
import widgets/menus
import widgets/toasts
import ../../share/shown
import ../../src/people { Person }
import ../../src/roles { Role }
import ./form_parts { Field, FormButtons, FormDialog }
import ./layout { Shell }
import ./out_of_date { OutOfDateWarning }

table role_title(role: Role) -> Str {
  :guide      => "Guide"
  :head_guide => "Head guide"
}

view PeopleScreen() at "/people" in Shell {
  live everyone = await Server.people.list()
  live columns = [
    data_table.column("name", "Name"),
    data_table.column("email", "Email"),
    data_table.column("role", "Role"),
    data_table.actions_column("Actions"),
  ]
  live table = data_table.table(@everyone, person => person.id, @columns, default_sort: "name")
  var is_inviting = false

  <title>"People"</title>
  <main class="flow">
    <header>
      <hgroup>
        <h1>"People"</h1>
        <p>"Everyone here can see every traverse, and close any path."</p>
      </hgroup>
      <button class="primary" on.click={@is_inviting = true}>
        <Icon name={icons.user_plus}/>"Invite someone"
      </button>
    </header>
    <OutOfDateWarning/>
    <data_table.DataTable table={@table} label="People">
      view cell(person, field) {
        match field {
          "name" => "{shown.name(person.name)}"
          "role" => <Standing person={person}/>
          "actions" => if person.may_change { <PersonMenu person={person}/> }
          else => "{@table.cell_text(person, field)}"
        }
      }
    </data_table.DataTable>
  </main>
  if @is_inviting { <InviteForm on.close={@is_inviting = false}/> }
}

view Standing(person: Person) {
  <span class="row">
    {role_title(person.role)}
    if person.is_invited { <span class="badge">"Invited"</span> }
    if person.is_disabled { <span class="badge warning">"Disabled"</span> }
  </span>
}

view PersonMenu(person: Person) {
  live other_role: Role = if person.role is :guide { :head_guide } else { :guide }

  <menus.Menu class="ghost icon small" aria-label="Manage {person.name}">
    view label() { <Icon name={icons.ellipsis}/> }
    <menus.MenuItem on.click={await Server.people.set_role(person.id, @other_role)}>
      "Make a {role_title(@other_role).lower_ascii()}"
    </menus.MenuItem>
    <menus.MenuItem on.click={await Server.people.set_disabled(person.id, not person.is_disabled)}>
      if person.is_disabled { "Enable account" } else { "Disable account" }
    </menus.MenuItem>
    if person.is_invited {
      <menus.MenuItem on.click={await Server.people.withdraw(person.id)}>
        "Withdraw invitation"
      </menus.MenuItem>
    }
  </menus.Menu>
}

view InviteForm(on.close) {
  <FormDialog title="Invite someone by email" on.close={on.close()}>
    <form
      on.submit={
        await Server.people.invite(form)
        toasts.show("The invitation is on its way.", kind: :success)
        on.close()
      }
    >
      <Field label="Their name" name="name" required autofocus autocomplete="off"/>
      <Field label="Their email" name="email" type="email" required autocomplete="off"/>
      <label>
        "Their role"
        <select name="role">
          for role in Role.all key role { <option value={role}>{role_title(role)}</option> }
        </select>
      </label>
      <p class="muted">"A head guide can demote or disable any other, including you."</p>
      <FormButtons submit="Invite" on.cancel={on.close()}/>
    </form>
  </FormDialog>
}
