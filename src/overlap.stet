// When two funerals overlap. The cemetery has one team to attend them all.
import time
import ../share/ground { PersonName }
import ../share/plot { Booking }
import ./grave { Reference }

const least_gap = 60m

// Where and when a booked funeral needs the team.
pub data Appointment { grave_id: Str, date: time.Date, time: time.TimeOfDay }

pub fn appointment(grave_id: Str, booking: Booking) -> Appointment {
  Appointment { grave_id, date: booking.date, time: booking.time }
}

pub fn Appointment.overlaps(self, other: Appointment) -> Bool {
  // The calls, the diary and the rules all go by this, so only this claim would notice a mistake.
  spec apart_ms = @time.ms_since_midnight() - other.time.ms_since_midnight()
  claim result
    == (@grave_id != other.grave_id and @date == other.date and -3_600_000 < apart_ms < 3_600_000)

  gap_ms = (@time.ms_since_midnight() - other.time.ms_since_midnight()).abs()
  @grave_id != other.grave_id and @date == other.date and gap_ms < least_gap.ms()
}

// A funeral that another overlaps, as staff are shown it.
pub data Overlap {
  grave_id: Text,
  booking_id: Int,
  name: PersonName,
  reference: Reference,
  date: time.Date,
  time: time.TimeOfDay,
}
