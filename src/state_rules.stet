// The rules that run after every change, whichever mutation or job made it. If one is broken,
// nothing is saved. Each `proved require` shows that no mutation can break its rule.
part of state

pub State is saved_state.Stored {
  keeps_members = true
  keeps_jobs = true
  staff_role = Role.staff.rank()  // The lowest rank for an export that takes `Staff`.

  fn rules(before: State, after: State, edit tx: Tx) {
    // A new table won't compile until it's listed here.
    State { names, graves: _, holders: _, history } = after

    only_own_name = names.all_changes(before.names, (member_id, _, _) => member_id == tx.user_id)
    tx.guard_rule("only staff can set someone else's name", only_own_name or is_staff(tx))

    details = tx.keeps_rule(
      "only staff register or amend a grave",
      is_staff(tx) or keeps_details(before, after),
    )
    proved require details

    made = tx.keeps_rule("only the holder promises a place", has_fair_promises(before, after, tx))
    proved require made

    kept = tx.keeps_rule(
      "a promised place isn't given away without the holder's recorded release",
      keeps_promises(before, after, tx),
    )
    proved require kept

    transfers = tx.keeps_rule(
      "only an admin transfers a grave, and nobody takes one for themselves",
      has_fair_transfers(before, after, tx),
    )
    proved require transfers

    recorded = tx.keeps_rule(
      "every change to a grave is in its history, and no grave is deleted",
      is_recorded(before, after, tx),
    )
    proved require recorded

    unaltered = tx.keeps_rule(
      "the history is never altered",
      history.all_old_rows(before.history, _ => false),
    )
    proved require unaltered
  }
}

fn keeps_details(before: State, after: State) -> Bool {
  after.graves.all_changes(
    before.graves,
    (_, was, now) => opened(was)?.details() == opened(now)?.details(),
  )
}

fn has_fair_promises(before: State, after: State, tx: Tx) -> Bool {
  after.graves.all_changes(before.graves, (id, was, now) => {
    before.is_holder(tx.user_id, id)
      or promises_in(now).all(promise => promises_in(was).has(promise))
  })
}

fn keeps_promises(before: State, after: State, tx: Tx) -> Bool {
  after.graves.all_changes(before.graves, (id, was, now) => {
    promises_in(was).all(promise => {
      is_released = before.is_holder(tx.user_id, id)
        and new_entry(before, after, id)?.event is some(:released(released, _))
        and released == promise
      promises_in(now).has(promise) or is_released
    })
  })
}

fn has_fair_transfers(before: State, after: State, tx: Tx) -> Bool {
  after.holders.all_changes(before.holders, (id, was, now) => {
    is_unclaimed = was is none and promises_in(before.graves.get(id)).is_empty()
    now != tx.user_id and (is_admin(tx) or (is_staff(tx) and is_unclaimed))
  })
}

fn is_recorded(before: State, after: State, tx: Tx) -> Bool {
  after.graves.all_changes(
    before.graves,
    (id, _, _) => new_entry(before, after, id)?.author_id == tx.user_id,
  )
    and after.holders.all_changes(
      before.holders,
      (id, _, _) => new_entry(before, after, id)?.event is some(:holder_changed(..)),
    )
}

// ## What the rules look at

fn is_staff(tx: Tx) -> Bool { tx.role >= Role.staff.rank() }
fn is_admin(tx: Tx) -> Bool { tx.role >= Role.admin.rank() }

// The rules read every grave's rows. The claim in main.stet stops anything else from calling this.
fn opened<T: Copy + Owned>(stored: Private<T>?) -> T? {
  row = try stored
  copy row.read(private_rows.read_as(row.owner))
}

fn promises_in(stored: Private<Grave>?) -> List<Promise> { opened(stored)?.plot.promises else [] }

// The entry that this change has added for a grave's latest revision.
fn new_entry(before: State, after: State, id: Str) -> Entry? {
  revision = (try opened(after.graves.get(id))).revision
  if before.history.has((id, revision)) { none } else { opened(after.history.get((id, revision))) }
}
