// The staff's list of every grave, which they search and sort a page at a time.
import fields
import text_search
import extra/data_table { Query, ServerPage }
import extra/text_order
import server/backend { Staff }
import ../share/ground { Kind }
import ../share/plot { Plot }
import ../share/release_request { is_awaiting_holder }
import ../share/section { Use }
import ../share/spelling
import ./access { Visible }
import ./account
import ./grave { Grave }
import ./state { State }

pub table Status | label: Str {
  release_asked  | "Awaiting holder"
  has_room       | "Has room"
  all_promised   | "All promised or booked"
  full           | "Full"
}

// `people` is everyone who lies in the grave or has a place kept there, and `booked` is everyone
// whose funeral is booked there, with or without a promise.
pub data Row {
  id: Text,
  reference: Text,
  family: Text,
  location: Text,
  holder: Text,
  people: List<Text>,
  booked: List<Text>,
  levels: List<Use>,
  urns: List<Use>,
  promised: Size,
  status: Status,
}

pub Row is fields.Fields

// These count the whole register, whatever is being searched for.
pub data Totals { graves: Int, free_levels: Int, free_urn_places: Int, promised: Int }

pub data Listing { page: ServerPage<Row>, totals: Totals }

export query list(staff: Staff, db: State, query: Query) -> Listing {
  claim if succeeds { result.totals == survey(db, access.all_graves(db, staff)).1 }

  var (rows, totals) = survey(db, access.all_graves(db, staff))

  statuses = query.filter_values("status")
  rows.retain(row => statuses.is_empty() or statuses.has(row.status.name))
  Listing { page: query.page_of(matches_in_order(rows, query)), totals }
}

// Gives a row for each of these graves, and their totals.
fn survey(db: State, graves: [Visible]) -> (List<Row>, Totals) {
  claim result.1.graves == graves.size
  claim result.1.free_levels == graves.sum(seen => free_places(seen.grave.plot, :coffin))
  claim result.1.free_urn_places == graves.sum(seen => free_places(seen.grave.plot, :urn))
  claim result.1.promised == graves.sum(seen => seen.grave.plot.promises.size)

  rows = graves.map(seen => row_for(db, seen))
  totals = totals_of(rows)
  (rows, totals)
}

// The places that remain, and that no promise or booking needs.
spec fn free_places(plot: Plot, kind: Kind) -> Int { max(0, plot.left(kind) - plot.unbooked(kind)) }

fn row_for(db: State, seen: Visible) -> Row {
  claim result.levels.count(use => use is :free) == free_places(seen.grave.plot, :coffin)
  claim result.urns.count(use => use is :free) == free_places(seen.grave.plot, :urn)
  claim result.promised == seen.grave.plot.promises.size
  claim result.levels == section.slots(seen.grave.plot, :coffin).map(slot => slot.use)
  claim result.urns == section.slots(seen.grave.plot, :urn).map(slot => slot.use)

  plot = seen.grave.plot
  Row {
    id: seen.id,
    reference: seen.grave.reference,
    family: seen.grave.family,
    location: seen.grave.location,
    holder: account.holder_name(db, seen.id) else "",
    people: plot.ground.burials.map(it => Text(it.name)) + plot.promises.map(it => Text(it.name)),
    booked: plot.bookings.map(it => Text(it.name)),
    levels: section.slots(plot, :coffin).map(slot => slot.use),
    urns: section.slots(plot, :urn).map(slot => slot.use),
    promised: plot.promises.size,
    status: status_of(seen.grave),
  }
}

fn status_of(grave: Grave) -> Status {
  if is_awaiting_holder(grave.requests) { return :release_asked }
  if grave.plot.free(:coffin) + grave.plot.free(:urn) > 0 { return :has_room }
  if grave.plot.ground.is_full() { :full } else { :all_promised }
}

fn totals_of(rows: [Row]) -> Totals {
  Totals {
    graves: rows.size,
    free_levels: rows.sum(row => free_in(row.levels)),
    free_urn_places: rows.sum(row => free_in(row.urns)),
    promised: rows.sum(row => row.promised),
  }
}

fn free_in(places: [Use]) -> Int { places.count(use => use is :free) }

// A grave whose reference is the whole search comes first, whatever the order.
fn matches_in_order(take rows: List<Row>, query: Query) -> List<Row> {
  (words, order) = (query.search_words(), query.order("reference"))
  if words.is_empty() { return sorted(rows, order) }

  wanted = spelling.name_key(query.search)
  var exact = List<Row>(), others = List<Row>()
  for row in take rows {
    reference_key = spelling.name_key(row.reference)
    if reference_key == wanted {
      exact.push(row)
    } else if has_words(row, reference_key, words) {
      others.push(row)
    }
  }

  sorted(exact, order) + sorted(others, order)
}

// `reference_key` is the row's reference as `spelling.name_key` gives it, so "b-2" finds "B – 2".
fn has_words(row: Row, reference_key: Str, words: [Text]) -> Bool {
  names: Text = "{row.people.join(" ")} {row.booked.join(" ")}"
  text = text_search.fold(
    "{row.reference} {reference_key} {row.family} {row.location} {row.holder} {names}"
  )
  words.all(word => text.contains(word))
}

// Rows that tie go by their references, in the same direction.
fn sorted(take rows: List<Row>, order: data_table.Sort) -> List<Row> {
  text_order.sort_by(edit rows, row => row.reference)
  match order.field {
    "family" => text_order.sort_by(edit rows, row => row.family)
    "holder" => text_order.sort_by(edit rows, row => row.holder)
    "levels" => rows.sort_by(row => free_in(row.levels))
    "urns" => rows.sort_by(row => free_in(row.urns))
    "status" => rows.sort_by(row => Int(row.status))
    else => {}
  }

  if order.is_descending { rows.reverse() }
  rows
}
