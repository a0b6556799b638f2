// How the screens word a booked funeral.
import locale
import ../../share/plot { Booking }
import ../../src/overlap { Overlap }

// As in "January 15, 2027 at 11:00 AM, in level 2".
pub fn date_time_and_place(booking: Booking) -> Text {
  "{locale.date(booking.date, :long)} at {locale.time(booking.time)}, in {booking.place.label()}"
}

// Ends a sentence about the room that's left, by naming any funerals that take some of it.
pub fn counting_funerals(bookings: [Booking]) -> Text {
  funerals = bookings.map(booking => "the funeral of {booking.name}")
  if funerals.is_empty() { "" } else { ", counting {funerals.join(" and ")}" }
}

// Without <bdi>, a name or a plot in Arabic or Hebrew would turn round the numbers that follow it.
pub view FuneralLabel(other: Overlap) {
  <bdi>{other.name}</bdi> " (" <bdi>{other.reference}</bdi> ", {locale.time(other.time)})"
}
