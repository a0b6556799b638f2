// What remains in a grave, in figures.
import ../../share/ground { Kind }
import ../../share/plot { Plot }
import ../../share/section

pub view Remains(plot: Plot) {
  <dl class="stats">
    for kind in Kind.all if plot.ground.capacity.of_kind(kind) > 0 {
      <div>
        <dt>
          if kind is :coffin { "Coffin levels remaining" } else { "Urn places remaining" }
        </dt>
        <dd>"{plot.ground.remaining(kind)} of {plot.ground.capacity.of_kind(kind)}"</dd>
        <dd>{breakdown(plot, kind)}</dd>
      </div>
    }
  </dl>
}

// Says how what remains is shared out, as in "1 kept, 2 free", and whether any depth was lost.
fn breakdown(plot: Plot, kind: Kind) -> Text {
  uses = section.slots(plot, kind).map(slot => slot.use)
  (booked, closing, closed) = (
    uses.count(it => it is :booked),
    uses.count(it => it is :closing),
    uses.count(it => it is :closed),
  )

  var words: Text = if plot.ground.remaining(kind) == 0 {
    "None left"
  } else {
    "{plot.unbooked(kind)} kept, {plot.free(kind)} free"
  }

  if booked > 0 { words = "{booked} booked, {words}" }
  if closing > 0 { words += " · {closing} will be closed off" }
  if closed > 0 { words += " · {closed} closed off" }
  words
}
