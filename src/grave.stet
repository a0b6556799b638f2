// A grave as the register has it.
import ../share/ground { Capacity }
import ../share/plot { Plot }

// A form shows the message that follows each `where`.
pub type Reference = Text
  where not it.is_blank() and it.char_count() <= 20, "Enter a reference of up to 20 characters."

pub type FamilyName = Text
  where not it.is_blank() and it.char_count() <= 60, "Enter a family name of up to 60 characters."

pub type Location = Text where it.char_count() <= 120, "Keep the location to 120 characters."

// What staff enter when they register a grave.
pub data Details {
  reference: Reference,
  family: FamilyName,
  location: Location,
  capacity: Capacity,
}

pub data Grave { reference: Reference, family: FamilyName, location: Location, plot: Plot }

pub fn Grave.new(details: Details) -> Grave {
  Details { reference, family, location, capacity } = details
  Grave { reference, family, location, plot: Plot(capacity) }
}
