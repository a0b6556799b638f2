// The rules that run after every change, whichever mutation or job made it. If one is broken,
// nothing is saved. Each `proved require` shows that no mutation can break its rule.
part of state

pub State is saved_state.Stored {
  keeps_members = true
  keeps_jobs = true
  staff_role = Role.staff.rank()  // The lowest rank for an export that takes `Staff`.

  fn rules(before: State, after: State, edit tx: Tx) {
    // A new table won't compile until it's listed here.
    State { names, graves: _, holders: _, history } = after

    only_own_name = names.all_changes(before.names, (member_id, _, _) => member_id == tx.user_id)
    tx.guard_rule("only staff can set someone else's name", only_own_name or is_staff(tx))

    tx.guard_rule("no grave is given another's reference", has_own_references(before, after))

    details = tx.keeps_rule(
      "only staff register or amend a grave",
      is_staff(tx) or keeps_details(before, after),
    )
    proved require details

    empty = tx.keeps_rule("a new grave is empty", begins_empty(before, after))
    proved require empty

    made = tx.keeps_rule("only the holder promises a place", has_fair_promises(before, after, tx))
    proved require made

    single = tx.keeps_rule(
      "no holder keeps a second place under the same name",
      every_entry(before, after, (event, was, _) => promises_no_double(event, was)),
    )
    proved require single

    kept = tx.keeps_rule(
      "a promised place isn't given away without the holder's recorded release",
      keeps_promises(before, after, tx),
    )
    proved require kept

    fulfilled = tx.keeps_rule(
      "someone buried as promised keeps their place, or gets their promise back",
      keeps_fulfilled_promises(before, after),
    )
    proved require fulfilled

    claimed = tx.keeps_rule(
      "a burial only fulfills a promise that was being kept for that person",
      fulfills_kept_promises(before, after),
    )
    proved require claimed

    placed = tx.keeps_rule(
      "nobody is buried in a place that's taken, or beneath a burial",
      uses_open_places(before, after),
    )
    proved require placed

    unmoved =
      tx.keeps_rule("a burial's place and promise never change", moves_no_burial(before, after))
    proved require unmoved

    dated = tx.keeps_rule(
      "no burial is recorded or corrected with a date before 1500",
      every_entry(before, after, (event, _, _) => buries_from_1500(event)),
    )
    proved require dated

    recorders =
      tx.keeps_rule("only staff record a burial", is_staff(tx) or keeps_ground(before, after))
    proved require recorders

    in_place = tx.keeps_rule(
      "only an admin strikes a burial out",
      is_admin(tx) or keeps_burials_in_place(before, after),
    )
    proved require in_place

    bookers = tx.keeps_rule(
      "only staff book, change or cancel a funeral",
      is_staff(tx) or keeps_bookings(before, after),
    )
    proved require bookers

    transfers = tx.keeps_rule(
      "only an admin transfers a grave, and nobody takes one for themselves",
      has_fair_transfers(before, after, tx),
    )
    proved require transfers

    named = tx.keeps_rule("a holder's name doesn't change", keeps_holders_names(before, after))
    proved require named

    asked = tx.keeps_rule(
      "only staff ask for a release, and only the holder declines",
      has_fair_requests(before, after, tx),
    )
    proved require asked

    answerable = tx.keeps_rule(
      "a disabled account is never asked for a release, or given a grave",
      asks_nobody_disabled(before, after, tx),
    )
    proved require answerable

    unasked = tx.keeps_rule(
      "no request waits on a place whose funeral is booked",
      every_edit(
        before,
        after,
        (_, was, now) => asks_about_no_booking(now) or not asks_about_no_booking(was),
      ),
    )
    proved require unasked

    standing = tx.keeps_rule(
      "a request stands until it's answered or withdrawn, and a refusal until staff ask again",
      keeps_requests(before, after, tx),
    )
    proved require standing

    recorded = tx.keeps_rule(
      "every change to a grave is in its history, and no grave is deleted",
      is_recorded(before, after, tx),
    )
    proved require recorded

    genuine = tx.keeps_rule(
      "each entry is of a change, with its real author and time",
      has_genuine_entries(before, after, tx),
    )
    proved require genuine

    told_new = tx.keeps_rule(
      "a grave's history begins with what was registered",
      tells_of_new_graves(before, after),
    )
    proved require told_new

    told_details = tx.keeps_rule(
      "the history says how the details changed",
      every_entry(before, after, tells_of_details),
    )
    proved require told_details

    told_holders =
      tx.keeps_rule("the history names each new holder", tells_of_holders(before, after))
    proved require told_holders

    told_promises = tx.keeps_rule(
      "the history says how the promises changed",
      every_entry(before, after, tells_of_promises),
    )
    proved require told_promises

    told_burials = tx.keeps_rule(
      "the history says how the burials changed",
      every_entry(before, after, tells_of_burials),
    )
    proved require told_burials

    told_requests = tx.keeps_rule(
      "the history says how the requests changed",
      every_entry(before, after, tells_of_requests),
    )
    proved require told_requests

    told_bookings = tx.keeps_rule(
      "the history says how the bookings changed",
      every_entry(before, after, tells_of_bookings),
    )
    proved require told_bookings

    told_overlaps = tx.keeps_rule(
      "the history gives every funeral that one is booked or moved to overlap",
      tells_of_overlaps(before, after),
    )
    proved require told_overlaps

    unaltered = tx.keeps_rule(
      "the history is never altered",
      history.all_old_rows(before.history, _ => false),
    )
    proved require unaltered
  }

  // These are true of every grave, so a release also tests them on the rows that it starts with.
  fn invariants(before: State, after: State, edit checks: saved_state.Checks) {
    room = checks.keeps_rule(
      "no more places are promised than remain",
      stays_true(before, after, plot => plot.has_room_for_promises()),
    )
    proved require room

    inside = checks.keeps_rule(
      "every burial is in a place that the grave has",
      stays_true(before, after, plot => plot.ground.has_place_for_each()),
    )
    proved require inside

    apart = checks.keeps_rule(
      "no two people lie in one place, and nobody beneath an earlier burial",
      stays_true(before, after, plot => ground.lie_in_order(plot.ground.burials)),
    )
    proved require apart

    held = checks.keeps_rule(
      "every booked funeral can be recorded as booked, with room for the other promises",
      stays_true(before, after, plot => plot.holds_bookings()),
    )
    proved require held
  }
}

fn has_own_references(before: State, after: State) -> Bool {
  after.graves.all_new_values(
    before.graves,
    row => Text(opened(row)?.reference else ""),
    reference => after.graves.count_by(it => it.reference, spelling.name_key(reference)) == 1,
  )
}

fn keeps_details(before: State, after: State) -> Bool {
  every_new_grave(before, after, _ => false) and every_edit(before, after, (_, was, now) => {
    (was.reference, was.family, was.location) == (now.reference, now.family, now.location)
      and was.plot.ground.capacity == now.plot.ground.capacity
  })
}

fn begins_empty(before: State, after: State) -> Bool {
  every_new_grave(
    before,
    after,
    grave => grave.plot.promises.is_empty()
      and grave.plot.ground.burials.is_empty()
      and grave.plot.bookings.is_empty()
      and grave.requests.is_empty(),
  )
}

// A promise also comes back when the burial that had fulfilled it is struck out.
fn has_fair_promises(before: State, after: State, tx: Tx) -> Bool {
  every_edit(before, after, (id, was, now) => {
    before.is_holder(tx.user_id, id) or now.plot.promises.all(promise => {
      was.plot.promises.has(promise)
        or (is_admin(tx) and was.plot.ground.burials.any(it => it.promise == promise))
    })
  })
}

// A strike-out may still restore a promise beside one in the same name.
fn promises_no_double(event: Event, was: Grave) -> Bool {
  :promised(added) = event else return true
  was.plot.promises.all(it => not spelling.is_same_name(it.name, added.name))
}

fn keeps_promises(before: State, after: State, tx: Tx) -> Bool {
  every_edit(before, after, (id, was, now) => {
    now.plot.honors(was.plot, none)
      or (before.is_holder(tx.user_id, id)
        and new_entry(before, after, id)?.event is some(:released(promise, _))
        and now.plot.honors(was.plot, promise))
  })
}

// Without this, a correction or a strike-out could give a promised place away with no release.
fn keeps_fulfilled_promises(before: State, after: State) -> Bool {
  every_edit(before, after, (_, was, now) => was.plot.ground.burials.all(burial => {
    promise = burial.promise else return true
    now.plot.promises.has(promise) or now.plot.ground.burials.any(it => {
      it.promise == promise and it.name == burial.name and it.place == burial.place
    })
  }))
}

// Without this, staff could invent a promise for a strike-out to restore.
fn fulfills_kept_promises(before: State, after: State) -> Bool {
  every_edit(before, after, (_, was, now) => {
    added = now.plot.ground.burials.get(was.plot.ground.burials.size) else return true
    promise = added.promise else return true
    was.plot.promises.has(promise)
      and not now.plot.promises.has(promise)
      and (added.name, added.place.kind) == (promise.name, promise.kind)
  })
}

// A change that adds a burial adds just one, in a place that was open, and leaves the rest alone.
fn uses_open_places(before: State, after: State) -> Bool {
  every_edit(before, after, (_, was, now) => {
    (earlier, later) = (was.plot.ground.burials, now.plot.ground.burials)
    added = later.get(earlier.size) else return true
    later == earlier + [added] and was.plot.ground.is_open(added.place)
  })
}

// Any other change leaves each burial that stays where it was, and tied to the same promise.
fn moves_no_burial(before: State, after: State) -> Bool {
  every_edit(before, after, (_, was, now) => {
    (earlier, later) = (was.plot.ground, now.plot.ground)
    later.burials.size > earlier.burials.size or later.moves_nobody_in(earlier)
  })
}

// One that an earlier build saved may stay, or be struck out.
fn buries_from_1500(event: Event) -> Bool {
  (:buried(burial, _) | :corrected(_, burial)) = event else return true
  burial.date.year >= 1500
}

fn keeps_ground(before: State, after: State) -> Bool {
  every_edit(before, after, (_, was, now) => was.plot.ground == now.plot.ground)
}

fn keeps_burials_in_place(before: State, after: State) -> Bool {
  every_edit(before, after, (_, was, now) => now.plot.ground.keeps_places_of(was.plot.ground))
}

fn keeps_bookings(before: State, after: State) -> Bool {
  every_edit(before, after, (_, was, now) => was.plot.bookings == now.plot.bookings)
}

fn has_fair_transfers(before: State, after: State, tx: Tx) -> Bool {
  after.holders.all_changes(before.holders, (id, was, now) => {
    is_unclaimed = was is none and opened(before.graves.get(id))?.plot.promises.is_empty() != false
    now != tx.user_id and (is_admin(tx) or (is_staff(tx) and is_unclaimed))
  })
}

// People know a holder by name, so a new one would be a transfer that no history tells of.
fn keeps_holders_names(before: State, after: State) -> Bool {
  after.names.all_changes(before.names, (member_id, was, now) => {
    was is none or was == now or before.holders.count_by(it => it.holder, member_id) == 0
  })
}

fn has_fair_requests(before: State, after: State, tx: Tx) -> Bool {
  every_edit(before, after, (id, was, now) => now.requests.all(request => {
    was.requests.has(request)
      or if request.is_declined {
        before.is_holder(tx.user_id, id)
          and was.requests.has(Request { ..request, is_declined: false })
      } else {
        is_staff(tx) and now.plot.promises.any(it => it.id == request.promise_id)
      }
  }))
}

// Either could leave a funeral waiting on someone who can't answer.
fn asks_nobody_disabled(before: State, after: State, tx: Tx) -> Bool {
  after.history.all_changes(before.history, (key, _, row) => {
    some(:release_asked(..) | :holder_changed(..)) = opened(row)?.event else return true
    holder_id = after.holders.get(key.0) else return true
    tx.members.get(holder_id)?.disabled != true
  })
}

// The holder couldn't agree to it.
fn asks_about_no_booking(grave: Grave) -> Bool {
  grave.plot.bookings.all(booking => grave.requests.all(request => {
    request.is_declined or booking.promise?.id != request.promise_id
  }))
}

// A request also ends with its promise.
fn keeps_requests(before: State, after: State, tx: Tx) -> Bool {
  every_edit(before, after, (_, was, now) => was.requests_left_by(now.plot).all(request => {
    now.requests.has(request)
      or if request.is_declined {
        is_staff(tx)
          and now.requests.any(it => it.promise_id == request.promise_id and not it.is_declined)
      } else {
        is_staff(tx) or now.requests.has(Request { ..request, is_declined: true })
      }
  }))
}

// ## What the rules look at

fn is_staff(tx: Tx) -> Bool { tx.role >= Role.staff.rank() }
fn is_admin(tx: Tx) -> Bool { tx.role >= Role.admin.rank() }

// The rules read every grave's rows. The claim in main.stet stops anything else from calling this.
fn opened<T: Copy + Owned>(stored: Private<T>?) -> T? {
  row = try stored
  copy row.read(private_rows.read_as(row.owner))
}

fn every_new_grave(before: State, after: State, holds: fn(Grave) -> Bool) -> Bool {
  after.graves.all_changes(before.graves, (_, was, now) => {
    was is not none or (opened(now) is some(grave) and holds(grave))
  })
}

// Tests each grave that has been edited, by its id, as it was and as it is now.
fn every_edit(before: State, after: State, holds: fn(Str, Grave, Grave) -> Bool) -> Bool {
  after.graves.all_changes(before.graves, (id, old_row, new_row) => {
    was = opened(old_row) else return true
    now = opened(new_row) else return true
    holds(id, was, now)
  })
}

// Whether this is true of each new grave, and is still true of each edited one.
fn stays_true(before: State, after: State, holds: fn(Plot) -> Bool) -> Bool {
  every_new_grave(before, after, grave => holds(grave.plot))
    and every_edit(before, after, (_, was, now) => holds(now.plot) or not holds(was.plot))
}
