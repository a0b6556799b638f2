// Where staff try a burial in each open place, see what it would do, and record it.
import calls
import router
import time
import widgets/toasts
import ../../share/ground { PersonName }
import ../../share/plot { Booking }
import ../../src/burials { NewBurial }
import ../../src/graves { ShownGrave }
import ./booking_list { NoLongerBooked }
import ./burial_plan { burial_plan }
import ./form_parts { BurialDateField }
import ./funeral_words { date_time_and_place }
import ./layout { Shell }
import ./plan_form { PlanForm }

view BurialScreen(id: Text) at "/graves/{id}/burial" in Shell {
  live today = await Server.burials.today()
  live grave = await Server.graves.one(id)

  <title>"Record a burial"</title>
  <main class="flow">
    <hgroup>
      <h1>"Record a burial"</h1>
      <p>
        "{@grave.details.family} family grave, plot {@grave.details.reference}. You can check a level here before it's dug."
      </p>
    </hgroup>
    <BurialForm key={id} grave={@grave} booking={none} today={@today}/>
  </main>
}

view BookedBurialScreen(
  id: Text,
  booking_id: Int,
) at "/graves/{id}/funerals/{booking_id}/burial" in Shell {
  live today = await Server.burials.today()
  live grave = await Server.graves.one(id)

  <title>"Record a burial"</title>
  <main class="flow">
    if @grave.plot.bookings.first_where(it => it.id == booking_id) is some(booking) {
      <hgroup>
        <h1>"Record the burial of {booking.name}"</h1>
        <p>
          "{@grave.details.family} family grave, plot {@grave.details.reference}. Booked for {date_time_and_place(booking)}."
        </p>
      </hgroup>
      <BurialForm key={booking_id} grave={@grave} booking={booking} today={@today}/>
    } else {
      <NoLongerBooked grave_id={id}/>
    }
  </main>
}

view BurialForm(grave: ShownGrave, booking: Booking?, today: time.Date) {
  live decision = calls.deciding_on(grave.revision)
  live plan = burial_plan(grave.plot, booking, today, :record)

  fn record(name: PersonName, date: time.Date, accepts_closing: Bool = false) {
    place = @plan.option?.trial.place else return
    entered = NewBurial {
      name,
      date,
      place,
      promise_id: @plan.promise?.id,
      booking_id: booking?.id,
      accepts_closing,
    }

    await Server.burials.record(grave.id, @decision.seen, entered)
    toasts.show("The burial of {name} has been recorded.", kind: :success)
    router.replace("/graves/{grave.id}")
  }

  // allow(unchecked-edit): This adds a burial, and only suggests a name and a date.
  <PlanForm
    grave={grave}
    booking={booking}
    purpose={:record}
    plan={@plan}
    fixed_name={booking?.name else @plan.promise?.name}
    accept="Record this burial"
    on.submit={await record(form)}
  >
    <BurialDateField name="date" value={booking?.date else today} on.input={@plan.set_date(value)}/>
  </PlanForm>
}
