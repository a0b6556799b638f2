// The graves that the signed-in person holds.
import ../../src/graves { ShownGrave }
import ./drawing { Drawing }
import ./remains { Remains }
import ./request_parts { is_awaiting_holder }

pub view OwnGraves(graves: [ShownGrave]) {
  if graves.is_empty() {
    <p class="empty">
      "No grave is in your name yet. The cemetery office can record you as a grave's holder."
    </p>
  }
  for grave in graves { <GraveCard grave={grave}/> }
}

view GraveCard(grave: ShownGrave) {
  live names = grave.plot.promises.map(promise => promise.name)

  <article class="card beside-drawing">
    <Drawing details={grave.details} plot={grave.plot}/>
    <div class="stack">
      <hgroup>
        <h2>"{grave.details.family} family grave"</h2>
        <p>
          "Plot {grave.details.reference}"
          if not grave.details.location.is_blank() { " · {grave.details.location}" }
        </p>
      </hgroup>
      if is_awaiting_holder(grave) {
        <p class="alert warning">
          "The cemetery office has asked you to release a place. Open this grave to read why, and to answer."
        </p>
      }
      <Remains plot={grave.plot}/>
      <p>
        if @names.is_empty() {
          "No place is being kept for anyone."
        } else {
          "Kept for: {@names.join(", ")}."
        }
      </p>
      <div>
        <a
          class="button primary"
          href="/graves/{grave.id}"
          aria-label="Open grave {grave.details.reference}"
        >
          "Open this grave"
        </a>
      </div>
    </div>
  </article>
}
