// What staff are told before they book a funeral that would overlap others.
import ../../src/overlap { Overlap }
import ./funeral_words { FuneralLabel }

pub view OverlapWarning(overlaps: [Overlap]) {
  <div class="alert warning overlaps" role="alert">
    <strong>
      if overlaps.size == 1 {
        "This overlaps another funeral"
      } else {
        "This overlaps {overlaps.size} other funerals"
      }
    </strong>
    <ul>
      for other in overlaps key "{other.grave_id} {other.booking_id}" {
        <li><FuneralLabel other={other}/></li>
      }
    </ul>
    <label><input type="checkbox" name="accepts_overlaps"/>"We can attend them all"</label>
  </div>
}
