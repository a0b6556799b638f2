// What staff are told before a burial closes a level off, takes a promised place or stops a
// booked funeral.
import ../../share/ground { Burial, Place }
import ../../share/plot { Booking, Forecast }
import ../../src/graves { ShownGrave }
import ./burial_plan { Purpose }
import ./funeral_words { counting_funerals, date_time_and_place }
import ./names { Names }
import ./request_parts { AskButton, request_about }

// For a burial that can't go ahead until the holder has released a place.
pub view PromiseWarning(grave: ShownGrave, place: Place, forecast: Forecast, purpose: Purpose) {
  live waiting = forecast.after.as_booked().promises.filter(promise => promise.kind == place.kind)
  live left = forecast.after.left(place.kind)
  live funerals = forecast.after.bookings.filter(booking => booking.place.kind == place.kind)

  <div class="alert danger warning-box" role="alert">
    <strong>"This would break a promise"</strong>
    <p>
      if not forecast.closed_levels.is_empty() { "{closes_off(place, forecast)} " }
      "The grave would have {place.kind.counted(@left)} left{counting_funerals(@funerals)}, with {@waiting.size} still kept for "
      <Names names={@waiting.map(it => Text(it.name))} before_last=" and "/> "."
    </p>
    <p>
      "It can't be {purpose.done} until {grave.holder else "a holder"} has released {forecast.shortfall.with_noun("place", "places")}."
    </p>
    <div class="row">
      for promise in @waiting {
        <AskButton grave={grave} promise={promise} label="Ask about {promise.name}"/>
        if request_about(grave, promise) is some(request) {
          <span class="badge">
            "{if request.is_declined { "Declined for" } else { "Asked about" }} {promise.name}"
          </span>
        }
      }
    </div>
  </div>
}

// For a burial that can't go ahead while this funeral is booked.
pub view BookingWarning(grave: ShownGrave, trial: Burial, booking: Booking, purpose: Purpose) {
  <div class="alert danger warning-box" role="alert">
    <strong>"This clashes with a booked funeral"</strong>
    <p>"The funeral of {booking.name} is booked for {date_time_and_place(booking)}."</p>
    if purpose is :book {
      if trial.place.kind is :coffin { <p>"A grave can have only one coffin booked at a time."</p> }
    } else if trial.promise is not none and trial.promise == booking.promise {
      <p>
        <a href="/graves/{grave.id}/funerals/{booking.id}/burial">
          "Record the burial from that booking."
        </a>
      </p>
    } else if trial.place.is_beneath(booking.place) {
      <p>"A burial beneath it can't have a later date."</p>
    }
  </div>
}

// For a burial that only closes levels which nobody was promised.
pub view ClosingWarning(place: Place, forecast: Forecast) {
  <div class="alert warning warning-box" role="alert">
    <strong>"This isn't the deepest level"</strong>
    <p>
      "{closes_off(place, forecast)} Every promise can still be kept, but the family loses that room for good."
    </p>
    <label>
      <input type="checkbox" name="accepts_closing"/>"I understand that this depth will be lost"
    </label>
  </div>
}

fn closes_off(place: Place, forecast: Forecast) -> Text {
  numbers = forecast.closed_levels.map(level => "{level.number}")
  "A burial in {place.label()} closes off {if numbers.size == 1 { "level" } else { "levels" }} {in_words(numbers)}."
}

fn in_words(items: [Text]) -> Text {
  if items.size < 2 { return items.join("") }
  "{items[..items.size - 1].join(", ")} and {items[items.size - 1]}"
}

expect in_words(["May", "Tom", "Ida"]) == "May, Tom and Ida"
