// What recording a burial and booking a funeral both check, apart from the dates in dates.stet.
import calls
import ../share/ground { Promise }

pub fn check_lost_depth_is_confirmed(levels_closed: Int, accepts_closing: Bool) {
  if levels_closed > 0 and not accepts_closing {
    fail calls.invalid(
      "Confirm that the empty levels beneath this one will be lost.",
      field: "accepts_closing",
    )
  }
}

// A new name would give the promised place to someone else, with no release.
pub fn check_keeps_promised_name(promise: Promise?, former_name: Str, name: Str) {
  if promise is not none and name != former_name {
    fail calls.invalid("This place was promised to {former_name}, so the name can't change.")
  }
}
