// Where staff try a burial in each open place, see what it would do, and record it.
import calls
import router
import time
import widgets/toasts
import ../../share/ground { Burial, Kind, PersonName, Place, Promise }
import ../../share/plot { Plot }
import ../../share/section
import ../../share/spelling
import ../../src/burials { NewBurial }
import ../../src/graves { ShownGrave }
import ./burial_warning { ClosingWarning, PromiseWarning }
import ./drawing { Drawing }
import ./form_parts { Buttons, Choice }
import ./layout { Field, Shell }

// Someone who has a place kept is known by their promise's id.
type Deceased = undecided | promised(Int) | other(Kind)

view BurialScreen(id: Text) at "/graves/{id}/burial" in Shell {
  live today = await Server.burials.today()
  live grave = await Server.graves.one(id)

  <title>"Record a burial"</title>
  <main class="flow">
    <hgroup>
      <h1>"Record a burial"</h1>
      <p>
        "{@grave.details.family} family grave, plot {@grave.details.reference}. You can check a level here before it's dug."
      </p>
    </hgroup>
    <BurialForm key={id} grave={@grave} today={@today}/>
  </main>
}

view BurialForm(grave: ShownGrave, today: time.Date) {
  var deceased = Deceased.undecided
  var typed_name = ""
  var picked: Place? = none

  live decision = calls.deciding_on(grave.revision)
  live promise = grave.plot.promises.first_where(it => @deceased == :promised(it.id))
  live kind = if @deceased is :other(other_kind) { some(other_kind) } else { @promise?.kind }
  live places = @kind.map(it => section.order_of_use(grave.plot, it)) else []
  live place = if @picked is some(it) and @places.has(it) { some(it) } else { @places.first() }
  live planned = @place.map(it => trial(@promise, @typed_name, today, it))
  live forecast = @planned.map(it => grave.plot.forecast(it))

  fn record(name: PersonName, date: time.Date, accepts_closing: Bool = false) {
    chosen = @place else return
    entered = NewBurial { name, date, place: chosen, promise_id: @promise?.id, accepts_closing }
    await Server.burials.record(grave.id, @decision.seen, entered)
    toasts.show("The burial of {name} has been recorded.", kind: :success)
    router.replace("/graves/{grave.id}")
  }

  <div class="beside-drawing">
    <aside>
      <Drawing
        details={grave.details}
        plot={@forecast?.after else grave.plot}
        planned={@place}
        closing={@forecast?.closed_levels else []}
      />
    </aside>
    <div class="stack">
      <WhoChoices plot={grave.plot} deceased={edit @deceased}/>
      if @planned is some(planned) {
        <PlaceChoices plot={grave.plot} planned={planned} on.pick={@picked = value}/>
      }
      if @place is some(place) and @forecast is some(forecast) and forecast.shortfall > 0 {
        <PromiseWarning grave={grave} place={place} forecast={forecast}/>
      }
      // allow(unchecked-edit): This adds a burial, and only suggests a name and today's date.
      <form on.submit={await record(form)}>
        if @place is some(place) and @forecast is some(forecast) {
          if forecast.shortfall == 0 and not forecast.closed_levels.is_empty() {
            <ClosingWarning key={place.number} place={place} forecast={forecast}/>
          }
          if @promise is some(promise) {
            <input type="hidden" name="name" value={promise.name}/>
          } else {
            <Field
              label="Their full name"
              name="name"
              value={edit @typed_name}
              hint={namesake_hint(grave.plot, @typed_name)}
              required
              autocomplete="off"
            />
          }
          <Field label="Date of burial" name="date" type="date" value={today} required/>
        }
        <Buttons
          accept="Record this burial"
          is_disabled={@forecast?.shortfall != 0}
          on.cancel={router.return_to("/graves/{grave.id}")}
        />
      </form>
    </div>
  </div>
}

// A burial to draw and to forecast from, before the form is complete.
fn trial(promise: Promise?, typed_name: Str, date: time.Date, place: Place) -> Burial {
  name = promise?.name else PersonName.of(typed_name) else "Name to come"
  Burial { id: 0, name, date, place, promise }
}

fn namesake_hint(plot: Plot, typed_name: Str) -> Str {
  if plot.promises.any(it => spelling.is_same_name(it.name, typed_name)) {
    "A place is kept under this name. Entering them here won't use it."
  } else {
    ""
  }
}

view WhoChoices(plot: Plot, edit deceased: Deceased) {
  <fieldset class="choices">
    <legend>"Who is being buried?"</legend>
    if plot.ground.is_full() { <p class="muted">"This grave has no place left."</p> }
    for promise in plot.promises {
      <Choice
        label={promise.name}
        detail="{promise.kind.title} kept"
        name="who"
        checked={@deceased == :promised(promise.id)}
        on.change={@deceased = :promised(promise.id)}
      />
    }
    for kind in Kind.all if plot.ground.remaining(kind) > 0 {
      <Choice
        label="Someone else, in {kind.one}"
        detail="{plot.free(kind)} free"
        name="who"
        checked={@deceased == :other(kind)}
        on.change={@deceased = :other(kind)}
      />
    }
  </fieldset>
}

view PlaceChoices(plot: Plot, planned: Burial, on.pick: Place) {
  <fieldset class="choices places" class.compact={planned.place.kind is :urn}>
    <legend>"Where?"</legend>
    for place in section.order_of_use(plot, planned.place.kind) key place.number {
      <Choice
        label={place.title()}
        detail={consequence(plot, Burial { ..planned, place })}
        name="place"
        checked={place == planned.place}
        on.change={on.pick(place)}
      />
    }
  </fieldset>
}

fn consequence(plot: Plot, burial: Burial) -> Text {
  if burial.place.kind is :urn { return "" }
  forecast = plot.forecast(burial)
  if forecast.shortfall > 0 { return "Needs the holder's release" }
  closed = forecast.closed_levels.size
  if closed == 0 {
    "Deepest, so nothing is lost"
  } else {
    "Closes off {closed.with_noun("spare level", "spare levels")}"
  }
}
