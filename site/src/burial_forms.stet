// The forms that put right a burial which was entered wrongly.
import calls
import editing { Draft }
import widgets/dialog
import ../../share/ground { Burial }
import ../../src/burials { Particulars }
import ../../src/graves { ShownGrave }
import ./form_parts { BurialDateField, Buttons, NoteField }
import ./layout { Field }

pub view CorrectDialog(grave_id: Text, burial: Burial, on.close) {
  var draft = Draft.of(Particulars { name: burial.name, date: burial.date })

  <dialog.Dialog aria-label="Correct a burial" on.close={on.close()}>
    <form
      edits={edit @draft}
      key={burial.id}
      on.submit={
        await Server.burials.correct(grave_id, burial.id, form)
        await on.close()
      }
    >
      <h2>"Correct the burial in {burial.place.label()}"</h2>
      <Field
        label="Their full name"
        value={edit @draft.name}
        readonly={burial.promise is not none}
        required
      />
      <BurialDateField value={edit @draft.date}/>
      <p class="muted">
        "If the place or the person is wrong, an admin can strike this entry out."
      </p>
      <Buttons accept="Save" on.cancel={on.close()}/>
    </form>
  </dialog.Dialog>
}

pub view StrikeOutDialog(grave: ShownGrave, burial: Burial, on.close) {
  live decision = calls.deciding_on(grave.revision)

  <dialog.Dialog aria-label="Strike out a burial" on.close={on.close()}>
    <form
      on.submit={
        await Server.burials.strike_out(grave.id, @decision.seen, burial.id, form)
        await on.close()
      }
    >
      <h2>"Strike out the burial of {burial.name}?"</h2>
      <p>
        "Do this only if the entry is wrong, since {burial.place.label()} will count as available again. It stays in the history."
        if burial.promise is not none { " A place will be kept for them, as it was before." }
      </p>
      <NoteField label="What was wrong with it?" name="reason" required autofocus/>
      <Buttons accept="Strike it out" is_destructive={true} on.cancel={on.close()}/>
    </form>
  </dialog.Dialog>
}
