import ../share/ground { day }

fn at(grave_id: Str, of_day: Str, date: Str = "2027-01-15") -> Appointment {
  Appointment {
    grave_id,
    date: day(date),
    time: time.TimeOfDay.parse(of_day) else panic("that isn't a time"),
  }
}

expect at("a", each("10:01", "10:00:01", "11:00", "11:59")).overlaps(at("b", "11:00"))
expect not at("a", each("10:00", "12:00", "23:00")).overlaps(at("b", "11:00"))
expect not at("a", "11:00", date: "2027-01-16").overlaps(at("b", "11:00"))
expect not at("a", "00:10", date: "2027-01-16").overlaps(at("b", "23:50"))
expect not at("b", "11:00").overlaps(at("b", "11:00"))
