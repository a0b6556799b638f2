// All that the form which records a burial shares with the one which books a funeral.
import router
import ../../share/ground { Kind, PersonName }
import ../../share/plot { Booking, Plot }
import ../../share/spelling
import ../../src/graves { ShownGrave }
import ./burial_plan { Option, Purpose, burial_plan, with_trial_booking }
import ./burial_warning { BookingWarning, ClosingWarning, PromiseWarning }
import ./drawing { Drawing }
import ./form_parts { Buttons, Choice }
import ./layout { Field }

// The form's first fields are `accepts_closing` and `name`, and `children` has the rest. `booking`
// and `purpose` are those that the plan was made with.
pub view PlanForm(
  grave: ShownGrave,
  booking: Booking?,
  purpose: Purpose,
  plan: burial_plan,
  fixed_name: PersonName?,
  accept: Str,
  children: view(),
  ...form,
) {
  <div class="beside-drawing">
    <aside><PlanDrawing grave={grave} purpose={purpose} option={plan.option}/></aside>
    <div class="stack">
      if booking is none {
        <WhoChoices plot={grave.plot} plan={plan}/>
      } else if booking?.promise is none {
        <KindChoices plot={grave.plot} plan={plan}/>
      }
      if plan.option is some(option) {
        <PlaceChoices plan={plan} kind={option.trial.place.kind}/>
        <Refusal grave={grave} purpose={purpose} option={option}/>
      }
      <form ...>
        if plan.option is some(option) {
          if plan.is_clear and not option.forecast.closed_levels.is_empty() {
            <ClosingWarning
              key={option.trial.place.number}
              place={option.trial.place}
              forecast={option.forecast}
            />
          }
          if fixed_name is some(name) {
            <input type="hidden" name="name" value={name}/>
          } else {
            <NameField plot={grave.plot.without_booking(booking?.id)} plan={plan}/>
          }
          children()
        }
        <Buttons
          accept={accept}
          is_disabled={not plan.is_clear}
          on.cancel={router.return_to("/graves/{grave.id}")}
        />
      </form>
    </div>
  </div>
}

// The grave as the chosen option would leave it, or else as it is.
view PlanDrawing(grave: ShownGrave, purpose: Purpose, option: Option?) {
  if option is some(Option { trial, forecast, obstacle: none, is_clear: _ }) {
    match purpose {
      :record => <Drawing
        details={grave.details}
        plot={forecast.after}
        planned={trial.place}
        closing={forecast.closed_levels}
      />
      :book => <Drawing
        details={grave.details}
        plot={with_trial_booking(grave.plot, trial)}
        planned={trial.place}
      />
    }
  } else {
    <Drawing details={grave.details} plot={grave.plot}/>
  }
}

// Says why this option can't be saved, and draws nothing if it can.
view Refusal(grave: ShownGrave, purpose: Purpose, option: Option) {
  if option.obstacle is some(booking) {
    <BookingWarning grave={grave} trial={option.trial} booking={booking} purpose={purpose}/>
  } else if option.forecast.shortfall > 0 {
    <PromiseWarning
      grave={grave}
      place={option.trial.place}
      forecast={option.forecast}
      purpose={purpose}
    />
  }
}

view NameField(plot: Plot, plan: burial_plan) {
  <Field
    label="Their full name"
    name="name"
    value={plan.name}
    on.input={plan.set_name(value)}
    hint={namesake_hint(plot, plan.name)}
    required
    autocomplete="off"
  />
}

fn namesake_hint(plot: Plot, typed_name: Str) -> Str {
  if plot.bookings.any(it => spelling.is_same_name(it.name, typed_name)) {
    "A funeral is booked under this name. Entering them here won't use that booking."
  } else if plot.promises.any(it => spelling.is_same_name(it.name, typed_name)) {
    "A place is kept under this name. Entering them here won't use it."
  } else {
    ""
  }
}

view WhoChoices(plot: Plot, plan: burial_plan) {
  <fieldset class="choices">
    <legend>"Who is being buried?"</legend>
    if plot.ground.is_full() { <p class="muted">"This grave has no place left."</p> }
    for promise in plot.promises {
      <Choice
        label={promise.name}
        detail={
          if plot.is_booked(promise) { "Funeral booked" } else { "{promise.kind.title} kept" }
        }
        name="who"
        checked={plan.deceased == :promised(promise.id)}
        on.change={plan.choose(:promised(promise.id))}
      />
    }
    for kind in Kind.all if plot.ground.remaining(kind) > 0 {
      <Choice
        label="Someone else, in {kind.one}"
        detail="{plot.free(kind)} free"
        name="who"
        checked={plan.deceased == :other(kind)}
        on.change={plan.choose(:other(kind))}
      />
    }
  </fieldset>
}

// A funeral that fulfills no promise may move between a coffin level and an urn place.
view KindChoices(plot: Plot, plan: burial_plan) {
  if Kind.all.all(kind => plot.ground.remaining(kind) > 0) {
    <fieldset class="choices">
      <legend>"Kind of place"</legend>
      for kind in Kind.all {
        <Choice
          label={kind.title}
          detail=""
          name="who"
          checked={plan.deceased == :other(kind)}
          on.change={plan.choose(:other(kind))}
        />
      }
    </fieldset>
  }
}

view PlaceChoices(plan: burial_plan, kind: Kind) {
  <fieldset class="choices places" class.compact={kind is :urn}>
    <legend>"Where?"</legend>
    for option in plan.options key option.trial.place.number {
      <Choice
        label={option.trial.place.title()}
        detail={consequence(option)}
        name="place"
        checked={option.trial.place == plan.option?.trial.place}
        on.change={plan.pick(option.trial.place)}
      />
    }
  </fieldset>
}

fn consequence(option: Option) -> Text {
  (place, forecast) = (option.trial.place, option.forecast)
  if option.obstacle?.place == place { return "Booked" }
  if place.kind is :urn { return "" }
  if option.obstacle is not none { return "Clashes with a booked funeral" }
  if forecast.shortfall > 0 { return "Needs the holder's release" }
  closed = forecast.closed_levels.size
  if closed == 0 {
    "Deepest, so nothing is lost"
  } else {
    "Closes off {closed.with_noun("spare level", "spare levels")}"
  }
}
