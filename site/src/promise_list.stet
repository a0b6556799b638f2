// The people for whom places are kept in a grave.
import icons { Icon }
import ../../share/ground { Promise }
import ../../src/graves { ShownGrave }
import ./funeral_words { counting_funerals }
import ./promise_forms { KeepDialog, ReleaseDialog }
import ./request_parts { AskButton, RequestNote, request_about }

pub view Promises(grave: ShownGrave) {
  live has_room = grave.plot.free(:coffin) + grave.plot.free(:urn) > 0
  var is_keeping = false

  <section id="places-kept">
    <header>
      <h2>"Places kept"</h2>
      if grave.allowed.has(:promise) and @has_room {
        <button class="primary" on.click={@is_keeping = true}>
          <Icon name={icons.plus}/>"Keep a place"
        </button>
      }
    </header>
    if grave.plot.promises.is_empty() {
      <p class="muted">"No place is being kept for anyone."</p>
    } else {
      <ul class="list promises">
        for promise in grave.plot.promises { <PromiseRow grave={grave} promise={promise}/> }
      </ul>
    }
    if grave.allowed.has(:promise) and not @has_room {
      <p class="muted">
        "There's no free place left to promise{counting_funerals(grave.plot.bookings)}."
      </p>
    }
    if @is_keeping {
      <KeepDialog key={grave.id} grave={grave} on.close={@is_keeping = false}/>
    }
  </section>
}

view PromiseRow(grave: ShownGrave, promise: Promise) {
  live is_booked = grave.plot.is_booked(promise)
  var is_releasing = false

  <li>
    <div>
      {promise.name}
      <small>
        {promise.kind.title}
        if not promise.note.is_blank() { " · {promise.note}" }
      </small>
      if @is_booked {
        <small>
          "Their funeral is booked, so this place can't be released."
          if grave.allowed.has(:release_or_decline) {
            " Please contact the office if that's wrong."
          }
        </small>
      }
    </div>
    if grave.allowed.has(:release_or_decline) and not @is_booked {
      <button
        class="small"
        aria-label="Release the place for {promise.name}"
        on.click={@is_releasing = true}
      >
        "Release"
      </button>
    }
    <AskButton grave={grave} promise={promise} label="Ask to release"/>
    if request_about(grave, promise) is some(request) {
      <RequestNote grave={grave} request={request} name={promise.name}/>
    }
    if @is_releasing {
      <ReleaseDialog grave_id={grave.id} promise={promise} on.close={@is_releasing = false}/>
    }
  </li>
}
