// Where staff try a burial in each open place, see what it would do, and record it.
import calls
import router
import time
import widgets/toasts
import ../../share/ground { PersonName }
import ../../share/plot { Booking }
import ../../src/burials { NewBurial }
import ../../src/dates
import ../../src/graves { ShownGrave }
import ./burial_plan { burial_plan }
import ./form_parts { BurialDateField }
import ./layout { Shell }
import ./plan_form { PlanForm }
import ./plan_page { BookedPlanPage, NewPlanPage }

view BurialScreen(id: Text) at "/graves/{id}/burial" in Shell {
  live today = await Server.dates.today()
  live grave = await Server.graves.one(id)

  <NewPlanPage
    title="Record a burial"
    remark="You can check a level here before it's dug."
    grave={@grave}
  >
    <BurialForm key={id} grave={@grave} booking={none} today={@today}/>
  </NewPlanPage>
}

view BookedBurialScreen(
  id: Text,
  booking_id: Int,
) at "/graves/{id}/funerals/{booking_id}/burial" in Shell {
  live today = await Server.dates.today()
  live grave = await Server.graves.one(id)

  <BookedPlanPage
    title="Record a burial"
    heading="Record the burial of"
    grave={@grave}
    booking_id={booking_id}
  >
    view form_for(booking) {
      <BurialForm key={booking_id} grave={@grave} booking={booking} today={@today}/>
    }
  </BookedPlanPage>
}

view BurialForm(grave: ShownGrave, booking: Booking?, today: time.Date) {
  live decision = calls.deciding_on(grave.revision)
  live plan = burial_plan(grave.plot, booking, today, :record)

  fn record(name: PersonName, date: time.Date, accepts_closing: Bool = false) {
    place = @plan.option?.trial.place else return
    entered = NewBurial {
      name,
      date,
      place,
      promise_id: @plan.promise?.id,
      booking_id: booking?.id,
      accepts_closing,
    }

    await Server.burials.record(grave.id, @decision.seen, entered)
    toasts.show("The burial of {name} has been recorded.", kind: :success)
    router.replace("/graves/{grave.id}")
  }

  // allow(unchecked-edit): This adds a burial, and only suggests a name and a date.
  <PlanForm
    grave={grave}
    booking={booking}
    purpose={:record}
    plan={@plan}
    fixed_name={booking?.name else @plan.promise?.name}
    accept="Record this burial"
    on.submit={await record(form)}
  >
    <BurialDateField name="date" value={booking?.date else today} on.input={@plan.set_date(value)}/>
  </PlanForm>
}
