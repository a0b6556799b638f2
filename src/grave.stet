// A grave as the register has it.
import ../share/ground { Capacity }
import ../share/plot { Plot }
import ../share/release_request { Request }

// A form shows the message that follows each `where`.
pub type Reference = Text
  where not it.is_blank() and it.char_count() <= 20, "Enter a reference of up to 20 characters."

pub type FamilyName = Text
  where not it.is_blank() and it.char_count() <= 60, "Enter a family name of up to 60 characters."

pub type Location = Text where it.char_count() <= 120, "Keep the location to 120 characters."

// What staff enter when they register or amend a grave.
pub data Details {
  reference: Reference,
  family: FamilyName,
  location: Location,
  capacity: Capacity,
}

// `revision` is the number of entries in the grave's history.
pub data Grave {
  reference: Reference,
  family: FamilyName,
  location: Location,
  plot: Plot,
  requests: List<Request> = [],
  revision: Int = 0,
}

pub fn Grave.new(details: Details) -> Grave {
  Details { reference, family, location, capacity } = details
  Grave { reference, family, location, plot: Plot(capacity) }
}

// A promise, a burial, a booking or a request takes its id from the revision that adds it.
pub fn Grave.next_id(self) -> Int { @revision + 1 }

pub fn Grave.details(self) -> Details {
  Details {
    reference: @reference,
    family: @family,
    location: @location,
    capacity: @plot.ground.capacity,
  }
}

pub fn Grave.with_plot(self, plot: Plot) -> Grave {
  Grave { ..self, plot, requests: @requests_left_by(plot) }
}

pub fn Grave.is_awaiting_release_of(self, promise_id: Int) -> Bool {
  @requests.any(request => request.promise_id == promise_id and not request.is_declined)
}

// A request goes when its promise does.
pub fn Grave.requests_left_by(self, plot: Plot) -> List<Request> {
  @requests.filter(request => plot.promises.any(it => it.id == request.promise_id))
}

// The store's rules go by requests_left_by too, so this says what it has to mean.
pub proof fn request_lasts_as_long_as_its_promise(grave: Grave, plot: Plot, request: Request) {
  spec is_kept = any promise in plot.promises { promise.id == request.promise_id }
  claim grave.requests_left_by(plot).has(request) == (grave.requests.has(request) and is_kept)
}

pub fn Grave.with_details(self, details: Details) -> Grave {
  Details { reference, family, location, capacity } = details
  Grave { ..self, reference, family, location, plot: @plot.with_capacity(capacity) }
}
