// What the server saves. Rows are held in memory, and each change is synced to a log on disk before
// the reply is sent. state_rules.stet has the rules that every change has to follow, and
// history_rules.stet spells out those about the history.
part state_rules
part history_rules

import time
import server/members
import server/private_rows { Private }
import server/saved_state { Tx }
import server/store
import ../share/ground
import ../share/plot { Plot }
import ../share/release_request { Request }
import ../share/spelling
import ./grave { Grave }
import ./history { Entry, Event }
import ./holder_mail
import ./overlap { Appointment, Overlap }
import ./roles { Role }

// A form shows the message that follows the `where`.
pub type UserName = Text
  where not it.is_blank() and it.char_count() <= 100, "Enter a name of up to 100 characters."

// A private row's owner is the id of its grave. Only access.stet and the rules can look inside one,
// and only `save` writes one.
pub type State {
  // By user id. Show these to others, and not email addresses.
  pub names: store.Table<Text, UserName> = store.Table(),
  pub readonly graves: store.Table<Text, Private<Grave>, store.InMemory, GraveIndexes> =
    store.Table(),

  // The user id of each grave's holder, by the grave's id.
  pub holders: store.Table<Text, Text, store.InMemory, HolderIndexes> = store.Table(),

  // By the grave's id, and the revision that the change gave it.
  pub readonly history: store.Table<(Text, Int), Private<Entry>> = store.Table(),
}

pub State is store.Tables

pub fn State.empty() -> State { State {} }

pub data GraveIndexes { reference: store.Index<Text>, funeral_date: store.Index<time.Date> }

// A rule keeps new references unique. With `add_unique`, the server wouldn't start if an earlier
// build had saved two that now count as the same.
pub GraveIndexes is store.Indexes<Text, Private<Grave>> {
  fn add_keys(edit self, _id: Text, row: Private<Grave>) {
    claim every date: time.Date {
      @funeral_date.has(date)
        == ((old @funeral_date).has(date)
          or any it in row.read_for_index(@funeral_date).plot.bookings { it.date == date })
    }

    key = spelling.name_key(row.read_for_index(@reference).reference)
    @reference.add(key)
    for booking in row.read_for_index(@funeral_date).plot.bookings {
      @funeral_date.add(booking.date)
    }
  }
}

pub data HolderIndexes { holder: store.Index<Text> }

pub HolderIndexes is store.Indexes<Text, Text> {
  fn add_keys(edit self, _grave_id: Text, holder_id: Text) { @holder.add(holder_id) }
}

pub const database = saved_state.Database<State>.new()

// Users sign in with an email address that they've shown is theirs. Their session is in a cookie.
pub const store_options: saved_state.Options = saved_state.Options {
  members: members.Options {
    token_transport: :cookie,
    names: :confirmed_emails,
    top_role: Role.admin.rank(),  // so that an admin who leaves can be removed by another
  },
}

pub fn State.is_holder(self, user_id: Str, grave_id: Str) -> Bool {
  // The rules and access.stet both call this, so only this claim would notice a mistake in it.
  claim result == (@holders.row(grave_id) == user_id)

  @holders.get(grave_id) == user_id
}

pub spec fn State.saved_grave(self, id: Str) -> Grave? { opened(@graves.row(id)) }

// Saves a grave as its next revision, with an entry in its history that says what happened. If
// the holder has to hear of that, it queues their mail.
pub fn State.save(
  edit self,
  edit tx: Tx,
  id: Str,
  changed: Grave,
  event: Event,
  overlaps: [Overlap] = [],
) {
  revision = changed.revision + 1
  author = @names.get(tx.user_id) else ""
  @graves.put(id, Private(id, Grave { ..changed, revision }))
  @history.insert((id, revision), Private(id, Entry {
    at: tx.now,
    author_id: tx.user_id,
    author,
    event,
    overlaps,
  }))

  if holder_mail.topic_of(event) is some(topic) and @holders.get(id) is some(holder_id) {
    holder_mail.queue(edit tx, holder_id, id, topic)
  }
}

// Proves that a grave's burials, size, reference and bookings never change without a mail to its
// holder. The rules refuse an event that doesn't tell of the change. Nothing calls this.
pub fn save_mails_the_holder(
  edit db: State,
  edit tx: Tx,
  id: Str,
  was: Grave,
  now: Grave,
  event: Event,
) {
  spec is_told = tells_of_details(event, was, now) and tells_of_burials(event, was, now)
  spec has_changed = was.plot.ground != now.plot.ground or was.reference != now.reference
  claim if is_told and has_changed and (old db).holders.row(id) is some(holder_id) {
    holder_mail.queue(member_id: holder_id, grave_id: id, topic: :record_changed) called
  }

  // A burial that ends a booking gets only the mail above.
  spec is_rebooked = tells_of_bookings(event, was, now) and was.plot.bookings != now.plot.bookings
  claim if is_rebooked
      and event is not :buried(..)
      and (old db).holders.row(id) is some(holder_id) {
    holder_mail.queue(member_id: holder_id, grave_id: id, topic: :funeral_booked) called
      or holder_mail.queue(member_id: holder_id, grave_id: id, topic: :funeral_changed) called
      or holder_mail.queue(member_id: holder_id, grave_id: id, topic: :funeral_cancelled) called
  }

  db.save(edit tx, id, now, event)
}
