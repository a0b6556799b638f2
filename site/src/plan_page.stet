// The page around a burial form or a booking form, with its title and the grave that it's about.
import ../../share/plot { Booking }
import ../../src/graves { ShownGrave }
import ./funeral_words { date_time_and_place }

// For a form that starts empty.
pub view NewPlanPage(title: Str, remark: Str, grave: ShownGrave, children: view()) {
  <title>"{title}"</title>
  <main class="flow">
    <Heading heading={title} remark={remark} grave={grave}/>
    children()
  </main>
}

// For a form that starts from a booking, and gives way once that has ended. The person's name is
// added to `heading`.
pub view BookedPlanPage(
  title: Str,
  heading: Str,
  grave: ShownGrave,
  booking_id: Int,
  form_for: view(Booking),
) {
  <title>"{title}"</title>
  <main class="flow">
    if grave.plot.bookings.first_where(it => it.id == booking_id) is some(booking) {
      <Heading
        heading="{heading} {booking.name}"
        remark="Booked for {date_time_and_place(booking)}."
        grave={grave}
      />
      form_for(booking)
    } else {
      <h1>"That funeral is no longer booked"</h1>
      <p>
        "It has been recorded or cancelled. " <a href="/graves/{grave.id}">"Go to the grave."</a>
      </p>
    }
  </main>
}

view Heading(heading: Str, remark: Str, grave: ShownGrave) {
  <hgroup>
    <h1>{heading}</h1>
    <p>"{grave.details.family} family grave, plot {grave.details.reference}. {remark}"</p>
  </hgroup>
}
