// The staff's diary of every booked funeral, which of them overlap, and the digging order for each.
import calls
import fields
import time
import extra/data_table { Query, ServerPage }
import extra/text_order
import server/backend { Now, ServerZone, Staff }
import ../share/ground { Burial }
import ../share/plot { Booking, Plot }
import ./access { Visible }
import ./grave { Details }
import ./overlap { Appointment, Overlap }
import ./state { State }

// `is_overdue` says that its day has passed, at the cemetery.
pub data Row {
  grave_id: Text,
  booking_id: Int,
  date: time.Date,
  time: time.TimeOfDay,
  name: Text,
  reference: Text,
  location: Text,
  place: Text,
  is_overdue: Bool,
  overlaps: Bool = false,
}

pub Row is fields.Fields

// The order is fixed, so `query` only chooses the page.
export query list(
  staff: Staff,
  db: State,
  now: Now,
  zone: ServerZone,
  query: Query,
) -> ServerPage<Row> {
  today = zone.to_local(now).date
  var rows = access.all_graves(db, staff)
    .flat_map(seen => seen.grave.plot.bookings.map(it => row_for(seen, it, today)))
  text_order.sort_by(edit rows, row => row.reference)
  rows.sort_by(row => (row.date, row.time))  // Rows that tie stay in the order of their plots.
  for i in 0..rows.size { rows[i].overlaps = has_overlap(rows, i) }
  query.page_of(rows)
}

// The rows are in order of time, so only the nearest from another grave, on each side, need
// testing.
fn has_overlap(rows: [Row], at: Size) -> Bool {
  spec is_sorted = every i in 0..rows.size {
    every j in i..rows.size { (rows[i].date, rows[i].time) <= (rows[j].date, rows[j].time) }
  }

  claim if is_sorted {
    result == any other in rows { rows[at].appointment().overlaps(other.appointment()) }
  }

  row = rows[at]
  earlier = rows[..at].last_where(it => it.grave_id != row.grave_id)
  later = rows[at + 1..].first_where(it => it.grave_id != row.grave_id)
  (earlier is some(other) and row.appointment().overlaps(other.appointment()))
    or (later is some(other) and row.appointment().overlaps(other.appointment()))
}

fn Row.appointment(self) -> Appointment {
  Appointment { grave_id: @grave_id, date: @date, time: @time }
}

fn row_for(seen: Visible, booking: Booking, today: time.Date) -> Row {
  Row {
    grave_id: seen.id,
    booking_id: booking.id,
    date: booking.date,
    time: booking.time,
    name: booking.name,
    reference: seen.grave.reference,
    location: seen.grave.location,
    place: booking.place.title(),
    is_overdue: booking.date < today,
  }
}

// For the booking form, which asks about nothing until it has a date and a time.
export query overlaps_at(
  staff: Staff,
  db: State,
  id: Text,
  start: (time.Date, time.TimeOfDay)?,
) -> List<Overlap> {
  (date, at) = start else return []
  overlapping(db, staff, Appointment { grave_id: id, date, time: at })
}

// The funerals that this one would overlap, in the diary's order.
pub fn overlapping(db: State, staff: Staff, wanted: Appointment) -> List<Overlap> {
  claim if succeeds { db.has_no_overlap_but(wanted, result) }

  var found = access.graves_with_funeral_on(db, staff, wanted.date)
    .flat_map(seen => overlaps_in(seen, wanted))
  found.sort_by(it => (it.time, text_order.sort_key(it.reference)))
  found
}

fn overlaps_in(seen: Visible, wanted: Appointment) -> List<Overlap> {
  claim every booking in seen.grave.plot.bookings {
    if wanted.overlaps(overlap.appointment(seen.id, booking)) {
      any it in result { it.grave_id == seen.id and it.booking_id == booking.id }
    }
  }

  seen.grave.plot.bookings
    .filter(booking => wanted.overlaps(overlap.appointment(seen.id, booking)))
    .map(booking => overlap_with(seen, booking))
}

fn overlap_with(seen: Visible, booking: Booking) -> Overlap {
  Overlap {
    grave_id: seen.id,
    booking_id: booking.id,
    name: booking.name,
    reference: seen.grave.reference,
    date: booking.date,
    time: booking.time,
  }
}

// `beneath` is the nearest burial beneath a coffin.
pub data DiggingOrder { details: Details, plot: Plot, booking: Booking, beneath: Burial? }

export query order(staff: Staff, db: State, id: Text, booking_id: Int) -> DiggingOrder {
  seen = access.visible(db, access.of_staff(staff), id)
  plot = seen.grave.plot
  booking = plot.bookings.first_where(it => it.id == booking_id)
    else fail calls.not_found("That funeral is no longer booked.")
  DiggingOrder {
    details: seen.grave.details(),
    plot,
    beneath: plot.ground.burial_beneath(booking.place),
    booking,
  }
}
