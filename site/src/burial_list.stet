// The people who lie in a grave.
import locale
import ../../share/ground { Burial }
import ../../src/graves { ShownGrave }

pub view Burials(grave: ShownGrave) {
  live burials = grave.plot.ground.burials.sorted_by(burial => burial.date)

  <section>
    <h2>"Burials"</h2>
    if @burials.is_empty() {
      <p class="muted">"No burial has been recorded in this grave."</p>
    }
    <ul class="list burials">
      for burial in @burials { <BurialRow burial={burial}/> }
    </ul>
  </section>
}

view BurialRow(burial: Burial) {
  <li>
    <div>
      {burial.name}
      <small>
        "Buried on {locale.date(burial.date, :long)} in {burial.place.label()}"
        if burial.promise is not none { ", as promised" }
      </small>
    </div>
  </li>
}
