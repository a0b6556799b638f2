// The funerals that are booked in a grave.
import calls
import widgets/dialog
import widgets/toasts
import ../../share/plot { Booking }
import ../../src/funerals
import ../../src/graves { ShownGrave }
import ./form_parts { NoteField }
import ./funeral_words { date_time_and_place }

// Most graves have none, and then this draws nothing.
pub view Bookings(grave: ShownGrave) {
  live bookings = grave.plot.bookings.sorted_by(booking => (booking.date, booking.time, booking.id))

  if not @bookings.is_empty() {
    <section>
      <h2>"Funerals booked"</h2>
      <ul class="list bookings">
        for booking in @bookings { <BookingRow grave={grave} booking={booking}/> }
      </ul>
    </section>
  }
}

view BookingRow(grave: ShownGrave, booking: Booking) {
  var is_cancelling = false

  <li>
    <div>
      {booking.name}
      <small>
        "{date_time_and_place(booking)}"
        if booking.promise is not none { ", as promised" }
      </small>
      if not booking.note.is_blank() { <q>{booking.note}</q> }
    </div>
    if grave.allowed.has(:arrange_funeral) {
      <div class="row">
        <a
          class="button small"
          href="/graves/{grave.id}/funerals/{booking.id}/burial"
          aria-label="Record the burial of {booking.name}"
        >
          "Record"
        </a>
        <a
          class="button small ghost"
          href="/diary/{grave.id}/{booking.id}"
          aria-label="Digging order for {booking.name}"
        >
          "Digging order"
        </a>
        <a
          class="button small ghost"
          href="/graves/{grave.id}/funerals/{booking.id}"
          aria-label="Change the funeral of {booking.name}"
        >
          "Change"
        </a>
        <button
          class="small ghost"
          aria-label="Cancel the funeral of {booking.name}"
          on.click={@is_cancelling = true}
        >
          "Cancel"
        </button>
      </div>
    }
    if @is_cancelling {
      <CancelDialog grave={grave} booking={booking} on.close={@is_cancelling = false}/>
    }
  </li>
}

view CancelDialog(grave: ShownGrave, booking: Booking, on.close) {
  live decision = calls.deciding_on(grave.revision)

  <dialog.Dialog aria-label="Cancel a funeral" on.close={on.close()}>
    <form
      on.submit={
        await Server.funerals.cancel(grave.id, @decision.seen, booking.id, form)
        toasts.show("The funeral has been cancelled.", kind: :success)
        await on.close()
      }
    >
      <h2>"Cancel the funeral of {booking.name}?"</h2>
      <p>
        "It's booked for {date_time_and_place(booking)}."
        if booking.promise is not none { " A place will still be kept for them." }
      </p>
      <NoteField
        label="Why is it cancelled? The holder will read this."
        name="reason"
        required
        autofocus
      />
      // A button that said just "Cancel" could mean either of these.
      <footer>
        <button type="button" on.click={on.close()}>"Keep the booking"</button>
        <button class="danger">"Cancel the funeral"</button>
      </footer>
    </form>
  </dialog.Dialog>
}
