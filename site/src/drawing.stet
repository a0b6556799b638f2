// A grave drawn in section: the headstone, the shaft with its coffin levels, and the urn places
// beside it. It's made of lists, so it reads as well as it looks.
import locale
import ../../share/ground { Place }
import ../../share/plot { Plot }
import ../../share/section { Slot }
import ../../src/grave { Details }

// `planned` is the place of a burial or a booking that hasn't been saved yet, and `closing` the
// levels that it would close.
pub view Drawing(details: Details, plot: Plot, planned: Place? = none, closing: [Place] = []) {
  live levels = section.slots(plot, :coffin)
  live urns = section.slots(plot, :urn)

  <figure class="drawing" aria-label="Grave {details.reference} in section">
    <div class="sky">
      <Yews/>
      <div class="headstone"><strong>{details.family}</strong><span>{details.reference}</span></div>
    </div>
    <div class="soil">
      if not @levels.is_empty() {
        <ol class="shaft" aria-label="Coffin levels, from the top down">
          for slot in @levels key slot.place.number {
            <Level
              slot={slot}
              is_planned={planned == slot.place}
              is_closing={closing.has(slot.place)}
            />
          }
        </ol>
      }
      if not @urns.is_empty() {
        <ol class="urns" aria-label="Urn places">
          for slot in @urns key slot.place.number {
            <UrnPlace slot={slot} is_planned={planned == slot.place}/>
          }
        </ol>
      }
    </div>
  </figure>
}

view Level(slot: Slot, is_planned: Bool, is_closing: Bool) {
  <li class="level {slot.use.name}" class.planned={is_planned} class.would-close={is_closing}>
    <span class="place-number">"{slot.place.number} "</span>
    <div class="chamber">
      if slot.use is not :closed | :closing {
        <svg viewBox="0 0 200 50" preserveAspectRatio="none" aria-hidden="true">
          <path d="M2 10 L48 2 L198 8 L198 42 L48 48 L2 40 Z"/>
        </svg>
      }
      if is_closing {
        <p class="words"><b>"Would be closed off"</b></p>
      } else {
        <Words slot={slot} is_planned={is_planned}/>
      }
    </div>
  </li>
}

view UrnPlace(slot: Slot, is_planned: Bool) {
  <li class="urn {slot.use.name}" class.planned={is_planned}>
    <div class="vessel">
      <svg viewBox="0 0 30 36" aria-hidden="true">
        <path d="M9 2 H21 V5 H19.5 V8 C26 10 28 14 28 18 C28 24 23 29 20 31 V34 H10 V31 C7 29 2 24 2 18 C2 14 4 10 10.5 8 V5 H9 Z"/>
      </svg>
      <span>"{slot.place.number} "</span>
    </div>
    <Words slot={slot} is_planned={is_planned}/>
  </li>
}

view Words(slot: Slot, is_planned: Bool) {
  <p class="words">
    match slot.use {
      :free => "Free"
      :closed => <b>"Closed off"</b>
      :closing => <b>"Will be closed off"</b>
      :booked => {
        <small>"Booked for "</small>
        <b>{slot.name}</b>
        if is_planned {
          <small>" This funeral"</small>
        } else if slot.date is some(date) {
          <small>" {locale.date(date)}"</small>
        }
      }
      :kept => {
        <small>"Kept for "</small>
        <b>{slot.name}</b>
      }
      :buried => {
        <b>{slot.name}</b>
        if is_planned {
          <small>" This burial"</small>
        } else if slot.date is some(date) {
          <small>" {date.year}"</small>
        }
      }
    }
  </p>
}

view Yews() {
  <svg class="yews" viewBox="0 0 120 80" aria-hidden="true">
    <path d="M22 80 C10 56 20 30 28 18 C36 30 46 56 34 80 Z" opacity="0.55"/>
    <path d="M52 80 C36 50 50 16 60 2 C70 16 84 50 68 80 Z"/>
    <path d="M78 80 C76 64 88 56 96 62 C108 58 118 68 114 80 Z" opacity="0.7"/>
  </svg>
}
