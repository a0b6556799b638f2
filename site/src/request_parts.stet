// Asking a holder to release a place, and what each side sees until it's answered.
import widgets/dialog
import widgets/toasts
import ../../share/ground { Promise }
import ../../share/release_request { Request }
import ../../src/graves { ShownGrave }
import ../../src/requests
import ./form_parts { Buttons, NoteField }

pub fn request_about(grave: ShownGrave, promise: Promise) -> Request? {
  grave.requests.first_where(request => request.promise_id == promise.id)
}

// This draws nothing if the person can't ask, if the holder has yet to answer, or if the funeral is
// booked.
pub view AskButton(grave: ShownGrave, promise: Promise, label: Str) {
  live is_waiting = request_about(grave, promise)?.is_declined == false
  var is_asking = false

  if grave.allowed.has(:ask_for_release)
      and grave.holder is not none
      and not @is_waiting
      and not grave.plot.is_booked(promise) {
    <button
      class="small"
      aria-label="Ask to release the place for {promise.name}"
      on.click={@is_asking = true}
    >
      {label}
    </button>
  }
  if @is_asking {
    <AskDialog grave={grave} promise={promise} on.close={@is_asking = false}/>
  }
}

view AskDialog(grave: ShownGrave, promise: Promise, on.close) {
  <dialog.Dialog aria-label="Ask for a release" on.close={on.close()}>
    <form
      on.submit={
        await Server.requests.ask(grave.id, promise.id, form)
        toasts.show("The holder has been asked.", kind: :success)
        await on.close()
      }
    >
      <h2>"Ask for a release"</h2>
      <p>
        "{grave.holder else "The holder"} will be asked by email to release the {promise.kind.noun} kept for {promise.name}. It stays promised unless they agree."
      </p>
      <NoteField
        label="Why are you asking? The holder will read this."
        name="reason"
        required
        autofocus
      />
      <Buttons accept="Send the request" on.cancel={on.close()}/>
    </form>
  </dialog.Dialog>
}

pub view RequestNote(grave: ShownGrave, request: Request, name: Str) {
  live is_holder = grave.allowed.has(:release_or_decline)

  <aside class="alert request" class.warning={not request.is_declined}>
    <p>
      if request.is_declined {
        "The holder declined to release this place. The office had asked: "
      } else if @is_holder {
        "The cemetery office asks whether you would release this place. You don't have to. They write: "
      } else {
        "Waiting for the holder, who was asked to release this place: "
      }
      <q>{request.reason}</q>
    </p>
    if not request.is_declined and @is_holder {
      <button
        class="small"
        aria-label="Decline the request about {name}"
        on.click={await Server.requests.decline(grave.id, request.id)}
      >
        "Decline, and keep the place"
      </button>
    }
    if not request.is_declined and grave.allowed.has(:ask_for_release) {
      <button
        class="small"
        aria-label="Withdraw the request about {name}"
        on.click={await Server.requests.withdraw(grave.id, request.id)}
      >
        "Withdraw the request"
      </button>
    }
  </aside>
}
