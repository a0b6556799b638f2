// The rules that run after every change, whichever mutation or job made it. If one is broken,
// nothing is saved. Each `proved require` shows that no mutation can break its rule.
//
// The rules go by subject, and the functions that they call follow under the same headings. Keep
// each rule in `rules` or `invariants` itself, since `stet review` doesn't see one in a helper.
part of state

pub State is saved_state.Stored {
  keeps_members = true
  keeps_jobs = true
  staff_role = Role.staff.rank()  // The lowest rank for an export that takes `Staff`.

  fn rules(before: State, after: State, edit tx: Tx) {
    // A new table won't compile until it's listed here.
    State { names, graves: _, holders: _, history } = after

    // ## A grave's details

    tx.guard_rule("no grave is given another's reference", has_own_references(before, after))

    only_staff_amend = tx.keeps_rule(
      "only staff register or amend a grave",
      is_staff(tx) or keeps_details(before, after),
    )
    proved require only_staff_amend

    new_graves_are_empty = tx.keeps_rule("a new grave is empty", begins_empty(before, after))
    proved require new_graves_are_empty

    // ## Promises
    // `invariants` also checks that there's room for them.

    only_holder_promises =
      tx.keeps_rule("only the holder promises a place", has_fair_promises(before, after, tx))
    proved require only_holder_promises

    no_name_is_kept_twice = tx.keeps_rule(
      "no holder keeps a second place under the same name",
      every_entry(before, after, (event, was, _) => promises_no_double(event, was)),
    )
    proved require no_name_is_kept_twice

    no_promise_is_lost = tx.keeps_rule(
      "a promised place isn't given away without the holder's recorded release",
      keeps_promises(before, after, tx),
    )
    proved require no_promise_is_lost

    fulfilled_promises_last = tx.keeps_rule(
      "someone buried as promised keeps their place, or gets their promise back",
      keeps_fulfilled_promises(before, after),
    )
    proved require fulfilled_promises_last

    only_kept_promises_are_fulfilled = tx.keeps_rule(
      "a burial only fulfills a promise that was being kept for that person",
      fulfills_kept_promises(before, after),
    )
    proved require only_kept_promises_are_fulfilled

    // ## Burials
    // `invariants` also checks where they lie.

    only_open_places_are_used = tx.keeps_rule(
      "nobody is buried in a place that's taken, or beneath a burial",
      uses_open_places(before, after),
    )
    proved require only_open_places_are_used

    no_burial_moves =
      tx.keeps_rule("a burial's place and promise never change", moves_no_burial(before, after))
    proved require no_burial_moves

    no_date_is_before_1500 = tx.keeps_rule(
      "no burial is recorded or corrected with a date before 1500",
      every_entry(before, after, (event, _, _) => buries_from_1500(event)),
    )
    proved require no_date_is_before_1500

    only_staff_record =
      tx.keeps_rule("only staff record a burial", is_staff(tx) or keeps_ground(before, after))
    proved require only_staff_record

    only_admins_strike_out = tx.keeps_rule(
      "only an admin strikes a burial out",
      is_admin(tx) or keeps_burials_in_place(before, after),
    )
    proved require only_admins_strike_out

    // ## Funerals
    // `invariants` also checks that each can be recorded.

    only_staff_book = tx.keeps_rule(
      "only staff book, change or cancel a funeral",
      is_staff(tx) or keeps_bookings(before, after),
    )
    proved require only_staff_book

    // ## Holders and names

    only_own_name = names.all_changes(before.names, (member_id, _, _) => member_id == tx.user_id)
    tx.guard_rule("only staff can set someone else's name", only_own_name or is_staff(tx))

    only_admins_transfer = tx.keeps_rule(
      "only an admin transfers a grave, and nobody takes one for themselves",
      has_fair_transfers(before, after, tx),
    )
    proved require only_admins_transfer

    holders_keep_their_names =
      tx.keeps_rule("a holder's name doesn't change", keeps_holders_names(before, after))
    proved require holders_keep_their_names

    // ## Requests for a release

    only_staff_ask = tx.keeps_rule(
      "only staff ask for a release, and only the holder declines",
      has_fair_requests(before, after, tx),
    )
    proved require only_staff_ask

    nobody_disabled_is_asked = tx.keeps_rule(
      "a disabled account is never asked for a release, or given a grave",
      asks_nobody_disabled(before, after, tx),
    )
    proved require nobody_disabled_is_asked

    no_request_waits_on_a_booking = tx.keeps_rule(
      "no request waits on a place whose funeral is booked",
      every_edit(
        before,
        after,
        (_, was, now) => asks_about_no_booking(now) or not asks_about_no_booking(was),
      ),
    )
    proved require no_request_waits_on_a_booking

    requests_stand = tx.keeps_rule(
      "a request stands until it's answered or withdrawn, and a refusal until staff ask again",
      keeps_requests(before, after, tx),
    )
    proved require requests_stand

    // ## The history
    // history_rules.stet has the functions that these call.

    every_change_has_an_entry = tx.keeps_rule(
      "every change to a grave is in its history, and no grave is deleted",
      is_recorded(before, after, tx),
    )
    proved require every_change_has_an_entry

    entries_are_genuine = tx.keeps_rule(
      "each entry is of a change, with its real author and time",
      has_genuine_entries(before, after, tx),
    )
    proved require entries_are_genuine

    registration_is_told = tx.keeps_rule(
      "a grave's history begins with what was registered",
      tells_of_new_graves(before, after),
    )
    proved require registration_is_told

    details_are_told = tx.keeps_rule(
      "the history says how the details changed",
      every_entry(before, after, tells_of_details),
    )
    proved require details_are_told

    holders_are_told =
      tx.keeps_rule("the history names each new holder", tells_of_holders(before, after))
    proved require holders_are_told

    promises_are_told = tx.keeps_rule(
      "the history says how the promises changed",
      every_entry(before, after, tells_of_promises),
    )
    proved require promises_are_told

    burials_are_told = tx.keeps_rule(
      "the history says how the burials changed",
      every_entry(before, after, tells_of_burials),
    )
    proved require burials_are_told

    requests_are_told = tx.keeps_rule(
      "the history says how the requests changed",
      every_entry(before, after, tells_of_requests),
    )
    proved require requests_are_told

    bookings_are_told = tx.keeps_rule(
      "the history says how the bookings changed",
      every_entry(before, after, tells_of_bookings),
    )
    proved require bookings_are_told

    overlaps_are_told = tx.keeps_rule(
      "the history gives every funeral that one is booked or moved to overlap",
      tells_of_overlaps(before, after),
    )
    proved require overlaps_are_told

    history_is_unaltered = tx.keeps_rule(
      "the history is never altered",
      history.all_old_rows(before.history, _ => false),
    )
    proved require history_is_unaltered
  }

  // These are true of every grave, so a release also tests them on the rows that it starts with.
  fn invariants(before: State, after: State, edit checks: saved_state.Checks) {
    promises_have_room = checks.keeps_rule(
      "no more places are promised than remain",
      stays_true(before, after, plot => plot.has_room_for_promises()),
    )
    proved require promises_have_room

    burials_are_inside_the_grave = checks.keeps_rule(
      "every burial is in a place that the grave has",
      stays_true(before, after, plot => plot.ground.has_place_for_each()),
    )
    proved require burials_are_inside_the_grave

    burials_lie_in_order = checks.keeps_rule(
      "no two people lie in one place, and nobody beneath an earlier burial",
      stays_true(before, after, plot => ground.lie_in_order(plot.ground.burials)),
    )
    proved require burials_lie_in_order

    bookings_can_be_recorded = checks.keeps_rule(
      "every booked funeral can be recorded as booked, with room for the other promises",
      stays_true(before, after, plot => plot.holds_bookings()),
    )
    proved require bookings_can_be_recorded
  }
}

// ## A grave's details

// `all_new_values` only tests a reference that's new, or has changed as it's written. So two graves
// that an earlier build gave the same one may keep it, and can still be changed in other ways. The
// index already has the grave that's being tested, so a count of 1 means that no other shares it.
fn has_own_references(before: State, after: State) -> Bool {
  after.graves.all_new_values(
    before.graves,
    row => Text(opened(row)?.reference else ""),
    reference => after.graves.count_by(it => it.reference, spelling.name_key(reference)) == 1,
  )
}

fn keeps_details(before: State, after: State) -> Bool {
  every_new_grave(before, after, _ => false) and every_edit(before, after, (_, was, now) => {
    (was.reference, was.family, was.location) == (now.reference, now.family, now.location)
      and was.plot.ground.capacity == now.plot.ground.capacity
  })
}

fn begins_empty(before: State, after: State) -> Bool {
  every_new_grave(
    before,
    after,
    grave => grave.plot.promises.is_empty()
      and grave.plot.ground.burials.is_empty()
      and grave.plot.bookings.is_empty()
      and grave.requests.is_empty(),
  )
}

// ## Promises

// A promise also comes back when the burial that had fulfilled it is struck out.
fn has_fair_promises(before: State, after: State, tx: Tx) -> Bool {
  every_edit(before, after, (id, was, now) => {
    before.is_holder(tx.user_id, id) or now.plot.promises.all(promise => {
      was.plot.promises.has(promise)
        or (is_admin(tx) and was.plot.ground.burials.any(it => it.promise == promise))
    })
  })
}

// A strike-out may still restore a promise beside one in the same name.
fn promises_no_double(event: Event, was: Grave) -> Bool {
  :promised(added) = event else return true
  was.plot.promises.all(it => not spelling.is_same_name(it.name, added.name))
}

fn keeps_promises(before: State, after: State, tx: Tx) -> Bool {
  every_edit(before, after, (id, was, now) => {
    now.plot.honors(was.plot, none)
      or (before.is_holder(tx.user_id, id)
        and new_entry(before, after, id)?.event is some(:released(promise, _))
        and now.plot.honors(was.plot, promise))
  })
}

// Without this, a correction or a strike-out could give a promised place away with no release.
fn keeps_fulfilled_promises(before: State, after: State) -> Bool {
  every_edit(before, after, (_, was, now) => was.plot.ground.burials.all(burial => {
    promise = burial.promise else return true
    now.plot.promises.has(promise) or now.plot.ground.burials.any(it => {
      it.promise == promise and it.name == burial.name and it.place == burial.place
    })
  }))
}

// Without this, staff could invent a promise for a strike-out to restore.
fn fulfills_kept_promises(before: State, after: State) -> Bool {
  every_edit(before, after, (_, was, now) => {
    added = now.plot.ground.burials.get(was.plot.ground.burials.size) else return true
    promise = added.promise else return true
    was.plot.promises.has(promise)
      and not now.plot.promises.has(promise)
      and (added.name, added.place.kind) == (promise.name, promise.kind)
  })
}

// ## Burials

// A change that adds a burial adds just one, in a place that was open, and leaves the rest alone.
fn uses_open_places(before: State, after: State) -> Bool {
  every_edit(before, after, (_, was, now) => {
    (earlier, later) = (was.plot.ground.burials, now.plot.ground.burials)
    added = later.get(earlier.size) else return true
    later == earlier + [added] and was.plot.ground.is_open(added.place)
  })
}

// Any other change leaves each burial that stays where it was, and tied to the same promise.
fn moves_no_burial(before: State, after: State) -> Bool {
  every_edit(before, after, (_, was, now) => {
    (earlier, later) = (was.plot.ground, now.plot.ground)
    later.burials.size > earlier.burials.size or later.moves_nobody_in(earlier)
  })
}

// One that an earlier build saved may stay, or be struck out.
fn buries_from_1500(event: Event) -> Bool {
  (:buried(burial, _) | :corrected(_, burial)) = event else return true
  burial.date.year >= 1500
}

fn keeps_ground(before: State, after: State) -> Bool {
  every_edit(before, after, (_, was, now) => was.plot.ground == now.plot.ground)
}

fn keeps_burials_in_place(before: State, after: State) -> Bool {
  every_edit(before, after, (_, was, now) => now.plot.ground.keeps_places_of(was.plot.ground))
}

// ## Funerals

fn keeps_bookings(before: State, after: State) -> Bool {
  every_edit(before, after, (_, was, now) => was.plot.bookings == now.plot.bookings)
}

// ## Holders and names

fn has_fair_transfers(before: State, after: State, tx: Tx) -> Bool {
  after.holders.all_changes(before.holders, (id, was, now) => {
    is_unclaimed = was is none and opened(before.graves.get(id))?.plot.promises.is_empty() != false
    now != tx.user_id and (is_admin(tx) or (is_staff(tx) and is_unclaimed))
  })
}

// People know a holder by name, so a new one would be a transfer that no history tells of.
fn keeps_holders_names(before: State, after: State) -> Bool {
  after.names.all_changes(before.names, (member_id, was, now) => {
    was is none or was == now or before.holders.count_by(it => it.holder, member_id) == 0
  })
}

// ## Requests for a release

fn has_fair_requests(before: State, after: State, tx: Tx) -> Bool {
  every_edit(before, after, (id, was, now) => now.requests.all(request => {
    was.requests.has(request)
      or if request.is_declined {
        before.is_holder(tx.user_id, id)
          and was.requests.has(Request { ..request, is_declined: false })
      } else {
        is_staff(tx) and now.plot.promises.any(it => it.id == request.promise_id)
      }
  }))
}

// Either could leave a funeral waiting on someone who can't answer.
fn asks_nobody_disabled(before: State, after: State, tx: Tx) -> Bool {
  after.history.all_changes(before.history, (key, _, row) => {
    some(:release_asked(..) | :holder_changed(..)) = opened(row)?.event else return true
    holder_id = after.holders.get(key.0) else return true
    tx.members.get(holder_id)?.disabled != true
  })
}

// The holder couldn't agree to it.
fn asks_about_no_booking(grave: Grave) -> Bool {
  grave.plot.bookings.all(booking => grave.requests.all(request => {
    request.is_declined or booking.promise?.id != request.promise_id
  }))
}

// A request also ends with its promise.
fn keeps_requests(before: State, after: State, tx: Tx) -> Bool {
  every_edit(before, after, (_, was, now) => was.requests_left_by(now.plot).all(request => {
    now.requests.has(request)
      or if request.is_declined {
        is_staff(tx)
          and now.requests.any(it => it.promise_id == request.promise_id and not it.is_declined)
      } else {
        is_staff(tx) or now.requests.has(Request { ..request, is_declined: true })
      }
  }))
}

// ## What the rules look at

fn is_staff(tx: Tx) -> Bool { tx.role >= Role.staff.rank() }
fn is_admin(tx: Tx) -> Bool { tx.role >= Role.admin.rank() }

// The rules read every grave's rows. The claim in main.stet stops anything else from calling this.
fn opened<T: Copy + Owned>(stored: Private<T>?) -> T? {
  row = try stored
  copy row.read(private_rows.read_as(row.owner))
}

fn every_new_grave(before: State, after: State, holds: fn(Grave) -> Bool) -> Bool {
  after.graves.all_changes(before.graves, (_, was, now) => {
    was is not none or (opened(now) is some(grave) and holds(grave))
  })
}

// Tests each grave that has been edited, by its id, as it was and as it is now.
fn every_edit(before: State, after: State, holds: fn(Str, Grave, Grave) -> Bool) -> Bool {
  after.graves.all_changes(before.graves, (id, old_row, new_row) => {
    was = opened(old_row) else return true
    now = opened(new_row) else return true
    holds(id, was, now)
  })
}

// Whether this is true of each new grave, and is still true of each edited one.
fn stays_true(before: State, after: State, holds: fn(Plot) -> Bool) -> Bool {
  every_new_grave(before, after, grave => holds(grave.plot))
    and every_edit(before, after, (_, was, now) => holds(now.plot) or not holds(was.plot))
}
