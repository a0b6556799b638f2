// Where staff book a funeral, or change a booking.
import calls
import router
import time
import widgets/toasts
import ../../share/ground { Note, PersonName }
import ../../share/plot { Booking }
import ../../src/dates
import ../../src/diary
import ../../src/funerals { Arrangements }
import ../../src/graves { ShownGrave }
import ./burial_plan { burial_plan }
import ./form_parts { NoteField }
import ./layout { Field, Shell }
import ./overlap_warning { OverlapWarning }
import ./plan_form { PlanForm }
import ./plan_page { BookedPlanPage, NewPlanPage }

view BookScreen(id: Text) at "/graves/{id}/funeral" in Shell {
  live today = await Server.dates.today()
  live grave = await Server.graves.one(id)

  <NewPlanPage
    title="Book a funeral"
    remark="The place is held until the burial is recorded."
    grave={@grave}
  >
    <BookingForm key={id} grave={@grave} booking={none} today={@today}/>
  </NewPlanPage>
}

view ChangeScreen(id: Text, booking_id: Int) at "/graves/{id}/funerals/{booking_id}" in Shell {
  live today = await Server.dates.today()
  live grave = await Server.graves.one(id)

  <BookedPlanPage
    title="Change a booking"
    heading="Change the funeral of"
    grave={@grave}
    booking_id={booking_id}
  >
    view form_for(booking) {
      <BookingForm key={booking_id} grave={@grave} booking={booking} today={@today}/>
    }
  </BookedPlanPage>
}

view BookingForm(grave: ShownGrave, booking: Booking?, today: time.Date) {
  live decision = calls.deciding_on(grave.revision)
  live plan = burial_plan(grave.plot, booking, today, :book)

  // These are text, since the page won't refill a form after a reload if its fields set records.
  var typed_date = ""
  var typed_time = ""

  live start = new_start(booking, @typed_date, @typed_time)
  live found = Server.diary.overlaps_at(grave.id, @start)
  live overlaps = @found else []

  fn save(
    name: PersonName,
    date: time.Date,
    at: time.TimeOfDay,
    note: Note,
    accepts_closing: Bool = false,
    accepts_overlaps: Bool = false,
  ) {
    place = @plan.option?.trial.place else return
    entered = Arrangements {
      name,
      date,
      time: at,
      place,
      note,
      accepts_closing,
      shown_overlaps: @overlaps,
      accepts_overlaps,
    }

    if booking is some(was) {
      await Server.funerals.change(grave.id, @decision.seen, was.id, entered)
    } else {
      await Server.funerals.book(grave.id, @decision.seen, @plan.promise?.id, entered)
    }

    toasts.show("The funeral of {name} is booked.", kind: :success)
    router.replace("/graves/{grave.id}")
  }

  // allow(unchecked-edit): The decision stops a save if the grave has changed.
  <PlanForm
    grave={grave}
    booking={booking}
    purpose={:book}
    plan={@plan}
    fixed_name={@plan.promise?.name}
    accept={if booking is none { "Book this funeral" } else { "Save the booking" }}
    on.submit={await save(form)}
  >
    <div class="pair">
      <Field
        label="Date"
        name="date"
        type="date"
        value={booking?.date}
        on.input={@typed_date = value?.text() else ""}
        required
      />
      <Field
        label="Time"
        name="at"
        type="time"
        value={booking?.time}
        on.input={@typed_time = value?.text() else ""}
        required
      />
    </div>
    // The key clears the tick, so that it only stands for the time and list that it was given to.
    if not @overlaps.is_empty() {
      <OverlapWarning key={(@start, @overlaps)} overlaps={@overlaps}/>
    }
    <NoteField
      label="A note (optional). The holder and the diggers will read this."
      name="note"
      value={booking?.note else ""}
    />
  </PlanForm>
}

// The date and time that the form has, or none if one is missing or the booking has both already.
fn new_start(booking: Booking?, date: Str, at: Str) -> (time.Date, time.TimeOfDay)? {
  start = (
    try (time.Date.parse(date) else booking?.date),
    try (time.TimeOfDay.parse(at) else booking?.time),
  )
  if booking is some(was) and start == (was.date, was.time) { none } else { start }
}
