// The staff's list of accounts. For anyone else the query is refused, and they get the error page.
import icons { Icon }
import extra/data_table { DataTable, FilterOption }
import widgets/dialog
import widgets/toasts
import ../../src/account
import ../../src/people { Person }
import ../../src/roles { Role }
import ./form_parts { Buttons }
import ./layout { Field, Shell }

table title_of(role: Role) -> Str {
  :member => "Family"
  :staff  => "Staff"
  :admin  => "Admin"
}

view PeopleScreen() at "/people" in Shell {
  live everyone = await Server.people.list()
  live is_admin = await Server.account.is_admin()
  live table = data_table.table(@everyone, person => person.id, columns(), default_sort: "name")
  var is_inviting = false

  <title>"People"</title>
  <main class="flow">
    <header>
      <hgroup>
        <h1>"People"</h1>
        <p>"Invite a relative here, and then name them as the holder on their family's grave."</p>
      </hgroup>
      <button class="primary" on.click={@is_inviting = true}>
        <Icon name={icons.plus}/>"Invite someone"
      </button>
    </header>
    <DataTable table={@table} label="People">
      view cell(person, field) {
        match field {
          "role" => <Standing person={person}/>
          "buttons" => if person.may_change {
            <PersonButtons person={person} is_admin={@is_admin}/>
          }
          else => "{@table.cell_text(person, field)}"
        }
      }
    </DataTable>
    if @is_inviting {
      <InviteDialog is_admin={@is_admin} on.close={@is_inviting = false}/>
    }
    <dialog.ConfirmDialog/>
  </main>
}

fn columns() -> List<data_table.Column> {
  role_options = Role.all.map(role => FilterOption { value: role.name, label: title_of(role) })
  [
    data_table.column("name", "Name"),
    data_table.column("email", "Email"),
    data_table.column("role", "Role", options: role_options),
    data_table.column("graves_held", "Graves held"),
    data_table.column("buttons", "Change", has_data: false),
  ]
}

view Standing(person: Person) {
  "{title_of(person.role)} "
  if person.is_invited { <span class="badge">"Invited"</span> }
  if person.is_disabled { <span class="badge danger">"Disabled"</span> }
}

view PersonButtons(person: Person, is_admin: Bool) {
  live verb = if person.is_disabled { "Enable" } else { "Disable" }

  <div class="row" style.gap="0.25rem">
    for role in Role.all.filter(it => is_admin and it != person.role) key role {
      title = title_of(role).lower_ascii()
      <button
        class="small"
        aria-label="Make {person.email} {title}"
        on.click={await give_role(person, role)}
      >
        "Make {title}"
      </button>
    }
    <button
      class="small"
      aria-label="{@verb} {person.email}"
      on.click={await Server.people.set_disabled(person.id, not person.is_disabled)}
    >
      {@verb}
    </button>
    if person.is_invited {
      <button
        class="small"
        aria-label="Delete {person.email}"
        on.click={await Server.people.withdraw(person.id)}
      >
        "Delete"
      </button>
    }
  </div>
}

// One stray click mustn't show a relative every other family's grave.
fn give_role(person: Person, role: Role) {
  detail = if role is :member {
    "They'll see only the graves that they hold."
  } else {
    "They'll see every grave, and can record burials."
  }

  if await dialog.confirm(
    "Make {person.name} {title_of(role).lower_ascii()}?",
    detail: detail,
    accept: "Change their role",
  ) {
    await Server.people.set_role(person.id, role)
  }
}

view InviteDialog(is_admin: Bool, on.close) {
  <dialog.Dialog aria-label="Invite someone" on.close={on.close()}>
    <form
      on.submit={
        await Server.people.invite(form)
        toasts.show("The invitation is on its way.", kind: :success)
        await on.close()
      }
    >
      <h2>"Invite someone"</h2>
      <Field label="Their name" name="name" required autofocus autocomplete="off"/>
      <Field label="Their email" name="email" type="email" required autocomplete="off"/>
      <label>
        "Their role"
        <select name="role">
          for role in Role.all.filter(it => is_admin or it is :member) key role {
            <option value={role}>{title_of(role)}</option>
          }
        </select>
      </label>
      <p class="muted">
        "They'll get a link to choose a password, which lasts a week."
        if is_admin {
          " An admin can demote or disable any other admin, including you."
        }
      </p>
      <Buttons accept="Invite" on.cancel={on.close()}/>
    </form>
  </dialog.Dialog>
}
