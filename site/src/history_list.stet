// A grave's history, with each entry as a sentence.
import locale
import ../../share/ground { Burial, Kind }
import ../../share/plot { Booking }
import ../../share/spelling
import ../../src/grave { Details }
import ../../src/graves { ShownEntry }
import ../../src/history { Event }
import ./funeral_words { FuneralLabel }

// Only staff are shown each author's address.
pub view StaffHistory(grave_id: Text, entries: [ShownEntry], edit skipped: Size) {
  live emails = Server.graves.author_emails(grave_id, @skipped)

  <History entries={entries} emails={@emails} skipped={edit @skipped}/>
}

pub view History(entries: [ShownEntry], emails: Map<Int, Text>? = none, edit skipped: Size) {
  live has_earlier = entries.last() is some(oldest) and oldest.event is not :registered(_)

  <section>
    <h2>"History"</h2>
    <ol class="history">
      for entry in entries key entry.revision {
        <li>
          <p>
            <Sentence event={entry.event}/>
            {effect_on_promise(entry.event)}
            for i, other in entry.overlaps key i {
              " Overlaps the funeral of " <FuneralLabel other={other}/> "."
            }
          </p>
          if remark(entry.event) is some(words) and not words.is_blank() { <q>{words}</q> }
          <Byline entry={entry} author_email={emails?.get(entry.revision)}/>
        </li>
      }
    </ol>
    if @skipped > 0 or @has_earlier {
      <div class="row">
        <button disabled={@skipped == 0} on.click={@skipped = 0}>"Newest entries"</button>
        <button disabled={not @has_earlier} on.click={@skipped += entries.size}>
          "Earlier entries"
        </button>
      </div>
    }
  </section>
}

// An admin chooses each account's name, so a name mustn't be able to pass for the mark, or turn
// round the text that follows it.
view Byline(entry: ShownEntry, author_email: Text?) {
  <small class="muted">
    <bdi>{entry.author}</bdi>
    if entry.is_own {
      " "
      <strong class="badge">"(you)"</strong>
    } else if spelling.name_key(entry.author).contains("(you)") {
      " (another account)"
    }
    if author_email is some(email) { ", {email}" }
    ", {locale.date_time(entry.at)}"
  </small>
}

view Sentence(event: Event) {
  match event {
    :registered(details) => "Registered with {size_of(details)}."
    :amended(was, now) => {
      "Amended from " <Summary details={was}/> " to " <Summary details={now}/> "."
    }
    :holder_changed(some(name), _) => { <bdi>{name}</bdi> " became the holder." }
    :holder_changed(none, _) => "The grave was left with no holder on record."
    :promised(promise) => {
      "The holder kept {promise.kind.one} for " <bdi>{promise.name}</bdi> "."
    }
    :released(promise, _) => {
      "The holder released the {promise.kind.noun} kept for " <bdi>{promise.name}</bdi> "."
    }
    :release_asked(promise, _) => {
      "The holder was asked to release the place kept for " <bdi>{promise.name}</bdi> "."
    }
    :request_withdrawn(promise) => {
      "The request about the place kept for " <bdi>{promise.name}</bdi> " was withdrawn."
    }
    :request_declined(promise) => {
      "The holder declined to release the place kept for " <bdi>{promise.name}</bdi> "."
    }
    :buried(burial, closed) => {
      <bdi>{burial.name}</bdi> " was buried in {where_and_when(burial)}"
      if closed == 0 { "." } else { ", which closed off {closed.with_noun("level", "levels")}." }
    }
    :corrected(was, now) => {
      "The burial of " <bdi>{was.name}</bdi> " on {locale.date(was.date)}"
      " was corrected to " <bdi>{now.name}</bdi> " on {locale.date(now.date)}."
    }
    :struck_out(burial, _) => {
      "The burial of " <bdi>{burial.name}</bdi> " in {burial.place.label()} was struck out."
    }
    :booked(booking) => {
      "A funeral was booked for " <Funeral booking={booking}/> "."
    }
    :booking_changed(was, now) => if was.name == now.name
        and place_and_time(was) == place_and_time(now) {
      "The note about the funeral of " <bdi>{now.name}</bdi> " was changed."
    } else {
      "The funeral of " <Funeral booking={was}/> " was changed to " <Funeral booking={now}/> "."
    }
    :booking_cancelled(booking, _) => {
      "The funeral of " <Funeral booking={booking}/> " was cancelled."
    }
  }
}

fn effect_on_promise(event: Event) -> Str {
  match event {
    :buried(burial, _) if burial.promise is not none => " This used the place kept for them."
    :struck_out(burial, _) if burial.promise is not none => " The place is kept for them again."
    else => ""
  }
}

// What its author wrote with an event, in their own words.
fn remark(event: Event) -> Text? {
  match event {
    :holder_changed(_, words)
      | :released(_, words)
      | :release_asked(_, words)
      | :struck_out(_, words)
      | :booking_cancelled(_, words) => Text(words)
    :booked(booking) | :booking_changed(_, booking) => Text(booking.note)
    else => none
  }
}

fn size_of(details: Details) -> Text {
  "{Kind.coffin.counted(details.capacity.levels)} and {Kind.urn.counted(details.capacity.urn_places)}"
}

view Summary(details: Details) {
  <bdi>{details.reference}</bdi> " (" <bdi>{details.family}</bdi>
  if not details.location.is_blank() { ", " <bdi>{details.location}</bdi> }
  ", {size_of(details)})"
}

fn where_and_when(burial: Burial) -> Text { "{burial.place.label()} on {locale.date(burial.date)}" }

fn place_and_time(booking: Booking) -> Text {
  "{where_and_when(booking.burial())} at {locale.time(booking.time)}"
}

view Funeral(booking: Booking) { <bdi>{booking.name}</bdi> " in {place_and_time(booking)}" }
