// The form in which staff name a grave's holder, or an admin transfers it.
import calls
import text_search
import widgets/combobox { Option, SearchableSelect }
import widgets/dialog
import ../../src/graves { ShownGrave }
import ../../src/holders
import ../../src/people { Person }
import ./form_parts { Buttons, NoteField }

const most_suggestions = 8

pub view HolderDialog(grave: ShownGrave, on.close) {
  live decision = calls.deciding_on(grave.revision)
  live title = if grave.holder is none { "Name the holder" } else { "Transfer this grave" }
  var has_no_successor = false

  <dialog.Dialog aria-label={@title} on.close={on.close()}>
    <form
      on.submit={
        await Server.holders.change(grave.id, @decision.seen, form)
        await on.close()
      }
    >
      <h2>{@title}</h2>
      if grave.holder is some(name) {
        <p>
          "{name} will no longer see this grave, and will be told by email. The places that they've kept stay promised."
        </p>
      }
      if not @has_no_successor { <HolderField/> }
      if grave.holder is not none {
        <label>
          <input type="checkbox" checked={edit @has_no_successor}/>"There's no new holder yet"
        </label>
      }
      <NoteField
        label="On what grounds? For example, a deed or a will."
        name="reason"
        required={grave.holder is not none}
      />
      <Buttons accept="Record the holder" on.cancel={on.close()}/>
    </form>
  </dialog.Dialog>
}

view HolderField() {
  live everyone = Server.people.list()
  var typed = ""

  <div>
    <label>
      "New holder"
      <SearchableSelect
        name="holder_id"
        options={@everyone.map(people => suggestions(people, @typed))}
        no_options="Nobody has that name or email."
        on.search={@typed = value}
        required
        autofocus
      />
    </label>
    <small class="muted">
      "If they have no account yet, " <a href="/people">"invite them"</a> " first."
    </small>
  </div>
}

// Relatives often share a name, so each option has an email address too.
fn suggestions(people: [Person], typed: Str) -> List<Option> {
  var options = people
    .filter(person => not person.is_disabled)
    .map(person => Option { value: person.id, label: "{person.name} ({person.email})" })
    .filter(option => text_search.contains(option.label, typed))
  options.truncate(most_suggestions)
  options
}
