// The graves that the signed-in person holds.
import ../../share/release_request { is_awaiting_holder }
import ../../src/graves { ShownGrave }
import ./drawing { Drawing }
import ./names { Names }
import ./remains { Remains }

pub view OwnGraves(graves: [ShownGrave]) {
  if graves.is_empty() {
    <p class="empty">
      "No grave is in your name yet. The cemetery office can record you as a grave's holder."
    </p>
  }
  for grave in graves { <GraveCard grave={grave}/> }
}

view GraveCard(grave: ShownGrave) {
  live kept_for = grave.plot.promises.map(promise => Text(promise.name))

  <article class="card beside-drawing">
    <Drawing details={grave.details} plot={grave.plot}/>
    <div class="stack">
      <hgroup>
        <h2>"{grave.details.family} family grave"</h2>
        <p>
          "Plot " <bdi>{grave.details.reference}</bdi>
          if not grave.details.location.is_blank() { " · " <bdi>{grave.details.location}</bdi> }
        </p>
      </hgroup>
      if is_awaiting_holder(grave.requests) {
        <p class="alert warning">
          "The cemetery office has asked you to release a place. Open this grave to read why, and to answer."
        </p>
      }
      <Remains plot={grave.plot}/>
      <p>
        if @kept_for.is_empty() {
          "No place is being kept for anyone."
        } else {
          "Kept for: " <Names names={@kept_for}/> "."
        }
      </p>
      <div>
        <a
          class="button primary"
          href="/graves/{grave.id}"
          aria-label="Open grave {grave.details.reference}"
        >
          "Open this grave"
        </a>
      </div>
    </div>
  </article>
}
