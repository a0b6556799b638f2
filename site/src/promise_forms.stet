// The forms in which a holder keeps a place, or releases one.
import widgets/dialog
import widgets/toasts
import ../../share/ground { Kind, Promise }
import ../../src/graves { ShownGrave }
import ../../src/promises
import ./form_parts { Buttons, Choice, NoteField }
import ./layout { Field }

pub view KeepDialog(grave: ShownGrave, on.close) {
  live kinds = Kind.all.filter(kind => grave.plot.ground.capacity.of_kind(kind) > 0)

  // This is only the choice that the form opens with, so it mustn't follow the grave.
  var first_free = Kind.all.first_where(kind => grave.plot.free(kind) > 0)

  <dialog.Dialog aria-label="Keep a place" on.close={on.close()}>
    // allow(unchecked-edit): This adds a promise, and only suggests a kind that has room.
    <form
      on.submit={
        await Server.promises.keep(grave.id, form)
        toasts.show("The place is now kept.", kind: :success)
        await on.close()
      }
    >
      <h2>"Keep a place"</h2>
      <Field label="Their full name" name="name" required autofocus autocomplete="off"/>
      <Field
        label="Who they are (optional)"
        name="note"
        placeholder="My sister"
        autocomplete="off"
      />
      <fieldset name="kind" class="choices">
        <legend>"Kind of place"</legend>
        for kind in @kinds {
          <Choice
            label={kind.title}
            detail="{grave.plot.free(kind)} free"
            name="kind"
            value={kind}
            checked={@first_free == kind}
            required
          />
        }
      </fieldset>
      <p class="muted">
        "The cemetery can't give this place to anyone else unless you release it."
      </p>
      <Buttons accept="Keep this place" on.cancel={on.close()}/>
    </form>
  </dialog.Dialog>
}

pub view ReleaseDialog(grave_id: Text, promise: Promise, on.close) {
  <dialog.Dialog aria-label="Release a place" on.close={on.close()}>
    <form
      on.submit={
        await Server.promises.release(grave_id, promise.id, form)
        toasts.show("Your release has been recorded.", kind: :success)
        await on.close()
      }
    >
      <h2>"Release the place kept for {promise.name}?"</h2>
      <p>
        "The cemetery may then use this {promise.kind.noun} for someone else, or close it off. Your release is recorded in the grave's history, with your name and the date."
      </p>
      <NoteField label="A note for the record (optional)" name="note"/>
      <Buttons accept="Release this place" is_destructive={true} on.cancel={on.close()}/>
    </form>
  </dialog.Dialog>
}
