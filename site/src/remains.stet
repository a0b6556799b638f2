// What remains in a grave, in figures.
import ../../share/ground { Kind }
import ../../share/plot { Plot }
import ../../share/section

pub view Remains(plot: Plot) {
  <dl class="stats">
    for kind in Kind.all if plot.ground.capacity.of_kind(kind) > 0 {
      <div>
        <dt>
          if kind is :coffin { "Coffin levels remaining" } else { "Urn places remaining" }
        </dt>
        <dd>"{plot.ground.remaining(kind)} of {plot.ground.capacity.of_kind(kind)}"</dd>
        <dd>{breakdown(plot, kind)}</dd>
      </div>
    }
  </dl>
}

// Says how what remains is shared out, as in "1 kept, 2 free", and whether any depth was lost.
fn breakdown(plot: Plot, kind: Kind) -> Text {
  closed = section.slots(plot, kind).count(slot => slot.use is :closed)
  left = if plot.ground.remaining(kind) == 0 {
    "None left"
  } else {
    "{plot.promised(kind)} kept, {plot.free(kind)} free"
  }

  if closed == 0 { left } else { "{left} · {closed} closed off" }
}
