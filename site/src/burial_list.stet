// The people who lie in a grave.
import locale
import ../../share/ground { Burial }
import ../../src/graves { ShownGrave }
import ./burial_forms { CorrectDialog, StrikeOutDialog }

pub view Burials(grave: ShownGrave) {
  live burials = grave.plot.ground.burials.sorted_by(burial => burial.date)

  <section>
    <h2>"Burials"</h2>
    if @burials.is_empty() {
      <p class="muted">"No burial has been recorded in this grave."</p>
    } else {
      <ul class="list burials">
        for burial in @burials { <BurialRow grave={grave} burial={burial}/> }
      </ul>
    }
  </section>
}

view BurialRow(grave: ShownGrave, burial: Burial) {
  var is_correcting = false
  var is_striking = false

  <li>
    <div>
      {burial.name}
      <small>
        "Buried on {locale.date(burial.date, :long)} in {burial.place.label()}"
        if burial.promise is not none { ", as promised" }
      </small>
    </div>
    if grave.allowed.has(:correct_burial) {
      <button
        class="small ghost"
        aria-label="Correct the burial of {burial.name}"
        on.click={@is_correcting = true}
      >
        "Correct"
      </button>
    }
    if grave.allowed.has(:strike_out) {
      <button
        class="small ghost"
        aria-label="Strike out the burial of {burial.name}"
        on.click={@is_striking = true}
      >
        "Strike out"
      </button>
    }
    if @is_correcting {
      <CorrectDialog grave_id={grave.id} burial={burial} on.close={@is_correcting = false}/>
    }
    if @is_striking {
      <StrikeOutDialog grave={grave} burial={burial} on.close={@is_striking = false}/>
    }
  </li>
}
