// Choosing who goes in which place, and seeing what that would do. The forms that record a burial
// and book a funeral share this.
import time
import ../../share/ground { Burial, Kind, PersonName, Place }
import ../../share/plot { Booking, Forecast, Plot }
import ../../share/section
import ../../share/spelling
import ../../src/graves { ShownGrave }
import ./burial_warning { BookingWarning, ClosingWarning, PromiseWarning, Purpose }
import ./form_parts { Choice }
import ./layout { Field }

// Someone who has a place kept is known by their promise's id.
type Deceased = undecided | promised(Int) | other(Kind)

fn deceased_in(booking: Booking) -> Deceased {
  if booking.promise is some(promise) { :promised(promise.id) } else { :other(booking.place.kind) }
}

// Whatever hasn't been chosen yet follows `booking`, if the form starts from one.
pub helper burial_plan(plot: Plot, booking: Booking?, today: time.Date, purpose: Purpose) {
  var chosen: Deceased? = none
  var picked: Place? = none
  var typed_name: Text? = none
  var typed_date: time.Date? = none

  pub live deceased = @chosen else booking.map(it => deceased_in(it)) else :undecided
  pub live promise = plot.promises.first_where(it => @deceased == :promised(it.id))
  pub live name: Text = @typed_name else booking?.name else ""
  live kind = if @deceased is :other(other_kind) { some(other_kind) } else { @promise?.kind }

  // Each open place, with what a burial in it would do.
  pub live options = (@kind.map(it => section.order_of_use(plot, it)) else []).map(
    it => option_for(plot, trial_in(it), purpose)
  )

  pub live option = @options.first_where(it => it.trial.place == (@picked else booking?.place))
    else @options.first_where(it => it.obstacle is none)
    else @options.first()

  pub live is_clear = @option is some(it) and it.obstacle is none and it.forecast.shortfall == 0

  fn trial_in(place: Place) -> Burial {
    Burial {
      id: booking?.id else 0,
      name: @promise?.name else PersonName.of(@name) else "Name to come",
      date: @typed_date else booking?.date else today,
      place,
      promise: @promise,
      booking_id: booking?.id,
    }
  }

  pub fn choose(who: Deceased) { @chosen = who }
  pub fn pick(place: Place) { @picked = place }
  pub fn set_name(text: Text) { @typed_name = text }
  pub fn set_date(date: time.Date?) { @typed_date = date }
}

// `trial` is the burial as far as the form has it, and `obstacle` a booked funeral that rules it
// out.
pub data Option { trial: Burial, forecast: Forecast, obstacle: Booking? }

// A coffin can be recorded beneath a booked one, but not booked there, so the two forms differ.
fn option_for(plot: Plot, trial: Burial, purpose: Purpose) -> Option {
  forecast = plot.forecast(trial)
  obstacle = match purpose {
    :record => copy forecast.stopped
    :book => plot.without_booking(trial.booking_id).clash_with(trial_booking(trial))
  }

  Option { trial, forecast, obstacle }
}

// Any time will do, since neither a clash nor the drawing depends on it.
pub fn trial_booking(trial: Burial) -> Booking {
  Burial { id, name, date, place, promise, booking_id: _ } = trial
  Booking { id, name, date, time: time.TimeOfDay.from_ms_since_midnight(0), place, promise }
}

// The choices that go above the form, and the warning if they can't be accepted.
pub view PlanChoices(grave: ShownGrave, booking: Booking?, plan: burial_plan, purpose: Purpose) {
  if booking is none {
    <WhoChoices plot={grave.plot} plan={plan}/>
  } else if booking?.promise is none {
    <KindChoices plot={grave.plot} plan={plan}/>
  }
  if plan.option is some(option) {
    <PlaceChoices plan={plan} kind={option.trial.place.kind}/>
    if option.obstacle is some(obstacle) {
      <BookingWarning grave={grave} trial={option.trial} booking={obstacle} purpose={purpose}/>
    } else if option.forecast.shortfall > 0 {
      <PromiseWarning
        grave={grave}
        place={option.trial.place}
        forecast={option.forecast}
        purpose={purpose}
      />
    }
  }
}

// The form's first fields, `accepts_closing` and `name`.
pub view PlanFields(
  plot: Plot,
  booking: Booking?,
  plan: burial_plan,
  option: Option,
  fixed_name: PersonName?,
) {
  if plan.is_clear and not option.forecast.closed_levels.is_empty() {
    <ClosingWarning
      key={option.trial.place.number}
      place={option.trial.place}
      forecast={option.forecast}
    />
  }
  if fixed_name is some(name) {
    <input type="hidden" name="name" value={name}/>
  } else {
    <Field
      label="Their full name"
      name="name"
      value={plan.name}
      on.input={plan.set_name(value)}
      hint={namesake_hint(plot.without_booking(booking?.id), plan.name)}
      required
      autocomplete="off"
    />
  }
}

fn namesake_hint(plot: Plot, typed_name: Str) -> Str {
  if plot.bookings.any(it => spelling.is_same_name(it.name, typed_name)) {
    "A funeral is booked under this name. Entering them here won't use that booking."
  } else if plot.promises.any(it => spelling.is_same_name(it.name, typed_name)) {
    "A place is kept under this name. Entering them here won't use it."
  } else {
    ""
  }
}

view WhoChoices(plot: Plot, plan: burial_plan) {
  <fieldset class="choices">
    <legend>"Who is being buried?"</legend>
    if plot.ground.is_full() { <p class="muted">"This grave has no place left."</p> }
    for promise in plot.promises {
      <Choice
        label={promise.name}
        detail={
          if plot.is_booked(promise) { "Funeral booked" } else { "{promise.kind.title} kept" }
        }
        name="who"
        checked={plan.deceased == :promised(promise.id)}
        on.change={plan.choose(:promised(promise.id))}
      />
    }
    for kind in Kind.all if plot.ground.remaining(kind) > 0 {
      <Choice
        label="Someone else, in {kind.one}"
        detail="{plot.free(kind)} free"
        name="who"
        checked={plan.deceased == :other(kind)}
        on.change={plan.choose(:other(kind))}
      />
    }
  </fieldset>
}

// A funeral that fulfills no promise may move between a coffin level and an urn place.
view KindChoices(plot: Plot, plan: burial_plan) {
  if Kind.all.all(kind => plot.ground.remaining(kind) > 0) {
    <fieldset class="choices">
      <legend>"Kind of place"</legend>
      for kind in Kind.all {
        <Choice
          label={kind.title}
          detail=""
          name="who"
          checked={plan.deceased == :other(kind)}
          on.change={plan.choose(:other(kind))}
        />
      }
    </fieldset>
  }
}

view PlaceChoices(plan: burial_plan, kind: Kind) {
  <fieldset class="choices places" class.compact={kind is :urn}>
    <legend>"Where?"</legend>
    for option in plan.options key option.trial.place.number {
      <Choice
        label={option.trial.place.title()}
        detail={consequence(option)}
        name="place"
        checked={option.trial.place == plan.option?.trial.place}
        on.change={plan.pick(option.trial.place)}
      />
    }
  </fieldset>
}

fn consequence(option: Option) -> Text {
  (place, forecast) = (option.trial.place, option.forecast)
  if option.obstacle?.place == place { return "Booked" }
  if place.kind is :urn { return "" }
  if option.obstacle is not none { return "Clashes with a booked funeral" }
  if forecast.shortfall > 0 { return "Needs the holder's release" }
  closed = forecast.closed_levels.size
  if closed == 0 {
    "Deepest, so nothing is lost"
  } else {
    "Closes off {closed.with_noun("spare level", "spare levels")}"
  }
}
