// The forms in which staff register a grave and amend one.
import editing { Draft }
import router
import widgets/dialog
import ../../src/grave { Details }
import ../../src/graves { ShownGrave }
import ./form_parts { Buttons }
import ./layout { Field }

pub view NewGraveDialog(on.close) {
  var draft = Draft<Details>.blank()

  <dialog.Dialog aria-label="Register a grave" on.close={on.close()}>
    <form
      edits={edit @draft}
      key={1}
      on.submit={
        id = await Server.graves.register(form)
        router.push("/graves/{id}")
      }
    >
      <h2>"Register a grave"</h2>
      <GraveFields details={edit @draft}/>
      <Buttons accept="Register" on.cancel={on.close()}/>
    </form>
  </dialog.Dialog>
}

pub view AmendDialog(grave: ShownGrave, on.close) {
  var draft = Draft.of(grave.details)

  <dialog.Dialog aria-label="Amend this grave" on.close={on.close()}>
    <form
      edits={edit @draft}
      key={grave.id}
      on.submit={
        await Server.graves.amend(grave.id, form)
        await on.close()
      }
    >
      <h2>"Amend this grave"</h2>
      <GraveFields details={edit @draft}/>
      <Buttons accept="Save" on.cancel={on.close()}/>
    </form>
  </dialog.Dialog>
}

view GraveFields(edit details: Draft<Details>) {
  <div class="pair">
    <Field
      label="Plot reference"
      value={edit @details.reference}
      placeholder="B 14"
      required
      autofocus
    />
    <Field label="Family name" value={edit @details.family} required/>
  </div>
  <Field label="Location (optional)" value={edit @details.location}/>
  <div class="pair">
    <Field label="Coffin levels" type="number" value={edit @details.capacity.levels} required/>
    <Field label="Urn places" type="number" value={edit @details.capacity.urn_places} required/>
  </div>
  <p class="muted">"Count every place that the grave has, including those already used."</p>
}
