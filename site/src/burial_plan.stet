// Who is to go in which place, and what that would do. plan_form.stet draws it.
import time
import ../../share/ground { Burial, Kind, PersonName, Place }
import ../../share/plot { Booking, Forecast, Plot }
import ../../share/section

// What the form is for.
pub table Purpose | done: Str {
  record          | "recorded"
  book            | "booked"
}

// Someone who has a place kept is known by their promise's id.
pub type Deceased = undecided | promised(Int) | other(Kind)

fn deceased_in(booking: Booking) -> Deceased {
  if booking.promise is some(promise) { :promised(promise.id) } else { :other(booking.place.kind) }
}

// Whatever hasn't been chosen yet follows `booking`, if the form starts from one.
pub helper burial_plan(plot: Plot, booking: Booking?, today: time.Date, purpose: Purpose) {
  var chosen: Deceased? = none
  var picked: Place? = none
  var typed_name: Text? = none
  var typed_date: time.Date? = none

  pub live deceased = @chosen else booking.map(it => deceased_in(it)) else :undecided
  pub live promise = plot.promises.first_where(it => @deceased == :promised(it.id))
  pub live name: Text = @typed_name else booking?.name else ""
  live kind = if @deceased is :other(other_kind) { some(other_kind) } else { @promise?.kind }

  // Each open place, with what a burial in it would do.
  pub live options = (@kind.map(it => section.order_of_use(plot, it)) else []).map(
    it => option_for(plot, trial_in(it), purpose)
  )

  pub live option = @options.first_where(it => it.trial.place == (@picked else booking?.place))
    else @options.first_where(it => it.obstacle is none)
    else @options.first()

  pub live is_clear = @option is some(it) and it.is_clear

  fn trial_in(place: Place) -> Burial {
    Burial {
      id: booking?.id else 0,
      name: @promise?.name else PersonName.of(@name) else "Name to come",
      date: @typed_date else booking?.date else today,
      place,
      promise: @promise,
      booking_id: booking?.id,
    }
  }

  pub fn choose(who: Deceased) { @chosen = who }
  pub fn pick(place: Place) { @picked = place }
  pub fn set_name(text: Text) { @typed_name = text }
  pub fn set_date(date: time.Date?) { @typed_date = date }
}

// `trial` is the burial as far as it's been entered. `obstacle` is a funeral that rules it out.
pub data Option { trial: Burial, forecast: Forecast, obstacle: Booking?, is_clear: Bool }

// A coffin can be recorded beneath a booked one, but not booked there, so the two forms differ.
fn option_for(plot: Plot, trial: Burial, purpose: Purpose) -> Option {
  forecast = plot.forecast(trial)
  match purpose {
    :record => Option { trial, forecast, obstacle: forecast.stopped, is_clear: forecast.is_clear() }
    :book => {
      obstacle = plot.without_booking(trial.booking_id).clash_with(trial_booking(trial))
      Option { trial, forecast, obstacle, is_clear: obstacle is none and forecast.shortfall == 0 }
    }
  }
}

// Any time will do, since neither a clash nor the drawing depends on it.
fn trial_booking(trial: Burial) -> Booking {
  Burial { id, name, date, place, promise, booking_id: _ } = trial
  Booking { id, name, date, time: time.TimeOfDay.from_ms_since_midnight(0), place, promise }
}

// A plot for the booking form to draw, even if the booking would be refused.
pub fn with_trial_booking(plot: Plot, trial: Burial) -> Plot {
  Plot {
    ..plot,
    bookings: plot.without_booking(trial.booking_id).bookings + [trial_booking(trial)],
  }
}
