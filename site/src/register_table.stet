// The staff's register: a row for each grave, with its places drawn small.
import calls
import icons { Icon }
import text_search
import extra/data_table { DataTable, FilterOption, Query }
import ../../share/section { Use }
import ../../share/spelling
import ../../src/register { Row, Status, Totals }
import ./grave_forms { NewGraveDialog }
import ./marks { Legend, Mark }
import ./names { Names }

pub view Register(query: Query, on.query: Query) {
  live latest = Server.register.list(query)
  live listing = calls.keep_previous(@latest)
  live table = data_table.table(
    @listing.value?.page.rows,
    row => row.id,
    columns(),
    query,
    default_sort: "reference",
    server_total: @listing.value?.page.total else 0,
    is_loading: @listing.is_stale,
    on.query: on.query(value),
  )

  var is_adding = false

  <title>"Register"</title>
  <header>
    <h1>"Register of family graves"</h1>
    <button class="primary" on.click={@is_adding = true}>
      <Icon name={icons.plus}/>"Register a grave"
    </button>
  </header>
  if @listing.value is some(found) { <TotalsRow totals={found.totals}/> }
  <DataTable table={@table} label="Graves" empty="No graves have been registered yet.">
    view cell(row, field) {
      <Cell row={row} field={field} words={query.search_words()}/>
    }
  </DataTable>
  <Legend/>
  if @is_adding { <NewGraveDialog on.close={@is_adding = false}/> }
}

fn columns() -> List<data_table.Column> {
  statuses = Status.all.map(status => FilterOption { value: status.name, label: status.label })
  [
    data_table.column("reference", "Plot"),
    data_table.column("family", "Family", cell_class: "wrap"),
    data_table.column("holder", "Holder", cell_class: "wrap"),
    data_table.column("levels", "Coffin levels"),
    data_table.column("urns", "Urn places"),
    data_table.column("status", "Status", options: statuses, cell_class: "card-top"),
  ]
}

view TotalsRow(totals: Totals) {
  <dl class="stats">
    <div><dt>"Graves"</dt><dd>{totals.graves.with_commas()}</dd></div>
    <div><dt>"Places promised"</dt><dd>{totals.promised.with_commas()}</dd></div>
    <div><dt>"Coffin levels free"</dt><dd>{totals.free_levels.with_commas()}</dd></div>
    <div><dt>"Urn places free"</dt><dd>{totals.free_urn_places.with_commas()}</dd></div>
  </dl>
}

view Cell(row: Row, field: Str, words: [Text]) {
  match field {
    "reference" => <a class="row-link" href="/graves/{row.id}">{row.reference}</a>
    "family" => <Family row={row} words={words}/>
    "holder" => if row.holder.is_empty() {
      <span class="muted">"None on record"</span>
    } else {
      {row.holder}
    }
    "levels" => <Places uses={row.levels} is_stacked={true}/>
    "urns" => <Places uses={row.urns} is_stacked={false}/>
    else => <span
      class="badge"
      class.warning={row.status is :release_asked}
      class.success={row.status is :has_room}
    >
      {row.status.label}
    </span>
  }
}

// When a search has found the grave by someone in it, this says who.
view Family(row: Row, words: [Text]) {
  live found = people_found(row, words)

  <div class="family">
    {row.family}
    <small class="muted">
      if @found.is_empty() { {row.location} } else { <Names names={@found}/> }
    </small>
  </div>
}

// Someone whose funeral is booked may have a place kept too, and is only named once.
fn people_found(row: Row, words: [Text]) -> List<Text> {
  var found = row.people.filter(name => is_found(name, words))
  for name in row.booked {
    if is_found(name, words) and not found.any(it => spelling.is_same_name(it, name)) {
      found.push(name)
    }
  }

  found
}

fn is_found(name: Str, words: [Text]) -> Bool {
  not words.is_empty() and words.all(word => text_search.contains(name, word))
}

view Places(uses: [Use], is_stacked: Bool) {
  <div class="places">
    if uses.is_empty() {
      <span class="muted">"None"</span>
    } else {
      <span class="marks" class.stacked={is_stacked} aria-hidden="true">
        for i, use in uses key i { <Mark use={use}/> }
      </span>
      "{uses.count(use => use is :free)} of {uses.size} free"
    }
  </div>
}
