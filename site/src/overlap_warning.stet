// What staff are told before they book a funeral that would overlap others.
import locale
import ../../src/overlap { Overlap }

pub fn funeral_label(other: Overlap) -> Text {
  "{other.name} ({other.reference}, {locale.time(other.time)})"
}

pub view OverlapWarning(overlaps: [Overlap]) {
  <div class="alert warning overlaps" role="alert">
    <strong>
      if overlaps.size == 1 {
        "This overlaps another funeral"
      } else {
        "This overlaps {overlaps.size} other funerals"
      }
    </strong>
    <ul>
      for other in overlaps key "{other.grave_id} {other.booking_id}" {
        <li>{funeral_label(other)}</li>
      }
    </ul>
    <label><input type="checkbox" name="accepts_overlaps"/>"We can attend them all"</label>
  </div>
}
