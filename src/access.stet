// Who may see and do what. Queries and mutations get their graves from here, and don't test the
// user themselves.
import calls
import json { Json }
import time
import server/backend { Staff, Tx, User }
import server/private_rows { Reader }
import ./grave { Grave }
import ./history { Entry }
import ./roles { Role }
import ./state { State }

// Who is asking. Only this module can make one.
pub check Caller { pub readonly id: Text, rank: Int }

pub fn reader(user: User) -> Caller { Caller { id: user.id, rank: user.role } }
pub fn of_staff(staff: Staff) -> Caller { Caller { id: staff.id, rank: staff.role } }
pub fn writer(tx: Tx) -> Caller { Caller { id: tx.user_id, rank: tx.role } }

fn Caller.is_at_least(self, role: Role) -> Bool { @rank >= role.rank() }

// ## Seeing a grave

// A grave that the caller may see, and with it the means to read its history.
pub check Visible {
  pub readonly id: Text,
  pub readonly grave: Grave,
  reader: Reader,
  is_for_staff: Bool,
}

// Someone else's grave gets the same answer as one that doesn't exist.
pub fn visible(db: State, caller: Caller, id: Str) -> Visible {
  claim if succeeds {
    caller.rank >= Role.staff.rank() or db.holders.row(id) == caller.id
  }

  claim if succeeds { result.id == id and result.reader.owner == id }

  if not caller.is_at_least(:staff) and not db.is_holder(caller.id, id) { fail no_such_grave() }
  stored = db.graves.get(id) else fail no_such_grave()
  key = private_rows.read_as(id)
  grave = stored.read(key) else panic("a grave's row is owned by its id")
  Visible { id, grave, reader: key, is_for_staff: caller.is_at_least(:staff) }
}

fn no_such_grave() -> calls.CallError {
  calls.not_found("That grave isn't in the register, or isn't one of yours.")
}

// The entry for the change that made this revision. To show one, get it from `history`.
pub fn Visible.entry(self, db: State, revision: Int) -> Entry? {
  row = try db.history.get((@id, revision))
  copy row.read(@reader)
}

// Gives a page of entries with their revisions, newest first, after leaving out the `skipped`
// newest. An entry's overlaps are in other graves, so only staff are given them.
pub fn Visible.history(self, db: State, skipped: Size) -> List<(Int, Entry)> {
  claim result.size <= history.entries_per_page

  newest = @grave.revision - skipped
  List.filled_by(newest.clamp(0, history.entries_per_page), i => {
    entry = @entry(db, newest - i) else panic("each revision has an entry")
    (newest - i, if @is_for_staff { entry } else { Entry { ..entry, overlaps: [] } })
  })
}

pub fn own_graves(db: State, caller: Caller) -> List<Visible> {
  db.holders.all_with_key(it => it.holder, caller.id).keys().map(id => visible(db, caller, id))
}

pub fn all_graves(db: State, staff: Staff) -> List<Visible> {
  claim if succeeds { result.map(seen => seen.id) == db.graves.all().keys() }

  caller = of_staff(staff)
  db.graves.all().keys().map(id => visible(db, caller, id))
}

pub fn graves_with_funeral_on(db: State, staff: Staff, date: time.Date) -> List<Visible> {
  claim if succeeds {
    every id: Text {
      if db.saved_grave(id) is some(grave) and any it in grave.plot.bookings { it.date == date } {
        any seen in result { seen.id == id and identical(seen.grave, grave) }
      }
    }
  }

  caller = of_staff(staff)
  db.graves.all_with_key(it => it.funeral_date, date).keys().map(id => visible(db, caller, id))
}

// ## Changing a grave

pub type Action =
  | promise
  | release_or_decline
  | amend
  | change_holder
  | record_burial
  | correct_burial
  | strike_out
  | ask_for_release
  | arrange_funeral  // to book, change or cancel one

// A page that an earlier build served knows these two by their old names.
pub Action is Json {
  release_or_decline as "release"
  arrange_funeral as "book_funeral"
}

// Who has the right to an action.
type Right = holder | staff | admin

// A grave is unclaimed if it has no holder and no promises.
table right_to(action: Action, is_unclaimed: Bool) -> Right {
  :promise or :release_or_decline             | _     => :holder
  :amend or :record_burial or :correct_burial | _     => :staff
  :ask_for_release or :arrange_funeral        | _     => :staff
  :strike_out                                 | _     => :admin
  :change_holder                              | true  => :staff
  :change_holder                              | false => :admin
}

// Returns why the caller may not do this to a grave, or none if they may.
fn refusal(db: State, caller: Caller, id: Str, grave: Grave, action: Action) -> Str? {
  match right_to(action, not db.holders.has(id) and grave.plot.promises.is_empty()) {
    :holder if not db.is_holder(caller.id, id) => "Only the grave's holder can do that."
    :staff if not caller.is_at_least(:staff) => "Only the cemetery's staff can do that."
    :admin if not caller.is_at_least(:admin) => "Only an admin can do that."
    else => none
  }
}

// The page offers only these, so it has no tests of its own to get wrong.
pub fn allowed(db: State, caller: Caller, seen: Visible) -> List<Action> {
  Action.all.filter(action => refusal(db, caller, seen.id, seen.grave, action) is none)
}

// Returns the grave if the caller may do `action` to it. Otherwise the page shows why they may not.
pub fn grave_to(action: Action, db: State, tx: Tx, id: Str) -> Grave {
  caller = writer(tx)
  grave = copy visible(db, caller, id).grave
  if refusal(db, caller, id, grave, action) is some(reason) { fail calls.forbidden(reason) }
  grave
}

// Staff who could make themselves the holder could then release anyone's place.
pub fn check_new_holder(tx: Tx, holder_id: Str) {
  if holder_id == tx.user_id {
    fail calls.forbidden("You can't make yourself a grave's holder. Ask a colleague.")
  }
}
