// One grave: its drawing, what remains, its bookings, its promises, its burials and its history.
import icons { Icon }
import ../../share/release_request { is_awaiting_holder }
import ../../src/account
import ../../src/graves { ShownGrave }
import ./booking_list { Bookings }
import ./burial_list { Burials }
import ./drawing { Drawing }
import ./grave_forms { AmendDialog }
import ./history_list { History, StaffHistory }
import ./holder_form { HolderDialog }
import ./layout { Shell }
import ./marks { Legend }
import ./promise_list { Promises }
import ./remains { Remains }

// `skipped` is how many of the history's newest entries to leave out.
view GraveScreen(id: Text, edit skipped: Size = 0) at "/graves/{id}" in Shell {
  live grave = await Server.graves.one(id)
  live is_staff = await Server.account.is_staff()
  live entries = await Server.graves.history_of(id, @skipped)

  <title>"{@grave.details.family}, {@grave.details.reference}"</title>
  <main class="flow">
    <header>
      <GraveTitle grave={@grave}/>
      <Toolbar grave={@grave}/>
    </header>
    // A holder who follows the email's link on a phone would otherwise see only the drawing.
    if @grave.allowed.has(:release_or_decline) and is_awaiting_holder(@grave.requests) {
      <p class="alert warning">
        <span>
          "The cemetery office has asked you to release a place. "
          <a href="#places-kept">"Read why, and answer."</a>
        </span>
      </p>
    }
    <div class="beside-drawing">
      <aside class="stack">
        <Drawing details={@grave.details} plot={@grave.plot}/>
        <Legend/>
        if @grave.plot.ground.capacity.levels > 1 {
          <small class="muted">
            "A coffin closes every level beneath it, so the deepest is used first. A promise isn't tied to the level that it's drawn in."
          </small>
        }
      </aside>
      <div class="stack">
        <Remains plot={@grave.plot}/>
        <Bookings grave={@grave}/>
        <Promises grave={@grave}/>
        <Burials grave={@grave}/>
        if @is_staff {
          <StaffHistory grave_id={id} entries={@entries} skipped={edit @skipped}/>
        } else {
          <History entries={@entries} skipped={edit @skipped}/>
        }
      </div>
    </div>
  </main>
}

view GraveTitle(grave: ShownGrave) {
  <hgroup>
    <h1>"{grave.details.family} family grave"</h1>
    <p>
      "Plot " <bdi>{grave.details.reference}</bdi> " · "
      if not grave.details.location.is_blank() { <bdi>{grave.details.location}</bdi> " · " }
      if grave.holder is some(name) { "Held by " <bdi>{name}</bdi> } else { "No holder on record" }
    </p>
  </hgroup>
}

view Toolbar(grave: ShownGrave) {
  var is_amending = false
  var is_changing_holder = false

  <div class="row">
    <button class="ghost wide-only" on.click={Window.print()}>
      <Icon name={icons.printer}/>"Print"
    </button>
    if grave.allowed.has(:amend) {
      <button class="ghost" on.click={@is_amending = true}>
        <Icon name={icons.pencil}/>"Amend"
      </button>
    }
    if grave.allowed.has(:change_holder) {
      <button class.ghost={grave.holder is not none} on.click={@is_changing_holder = true}>
        <Icon name={icons.user_round}/>
        if grave.holder is none { "Name the holder" } else { "Transfer" }
      </button>
    }
    if grave.allowed.has(:arrange_funeral) and not grave.plot.ground.is_full() {
      <a class="button" href="/graves/{grave.id}/funeral">"Book a funeral"</a>
    }
    if grave.allowed.has(:record_burial) and not grave.plot.ground.is_full() {
      <a class="button primary" href="/graves/{grave.id}/burial">"Record a burial"</a>
    }
  </div>
  if @is_amending {
    <AmendDialog grave={grave} on.close={@is_amending = false}/>
  }
  if @is_changing_holder {
    <HolderDialog grave={grave} on.close={@is_changing_holder = false}/>
  }
}
