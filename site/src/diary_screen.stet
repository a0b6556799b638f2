// The staff's diary: a row for each booked funeral, with the earliest first.
import locale
import extra/data_table { Query }
import ../../src/diary { Row }
import ./layout { Shell }

view DiaryScreen(edit page: Int = 1, edit page_size: Int = 50) at "/diary" in Shell {
  live found = await Server.diary.list(Query { page: @page, page_size: @page_size })
  live table = data_table.table(
    @found.rows,
    row => "{row.grave_id} {row.booking_id}",
    columns(),
    Query { page: @page, page_size: @page_size },
    server_total: @found.total,
    on.query: (@page, @page_size) = (value.page, value.page_size),
  )

  <title>"Diary"</title>
  <main class="flow">
    <hgroup>
      <h1>"Diary"</h1>
      <p>"Every funeral that's booked. Each stays here until it's recorded or cancelled."</p>
    </hgroup>
    <data_table.Table table={@table} label="Funerals" empty="No funeral is booked.">
      view cell(row, field) { <Cell row={row} field={field}/> }
    </data_table.Table>
    <data_table.Footer table={@table}/>
  </main>
}

fn columns() -> List<data_table.Column> {
  [
    data_table.column("date", "Date", sortable: false),
    data_table.column("time", "Time", sortable: false, cell_class: "card-top"),
    data_table.column("name", "Name", sortable: false, cell_class: "wrap"),
    data_table.column("reference", "Plot", sortable: false),
    data_table.column("location", "Location", sortable: false, cell_class: "wrap"),
    data_table.column("place", "Place", sortable: false),
    data_table.column("order", "For the diggers", has_data: false),
  ]
}

view Cell(row: Row, field: Str) {
  match field {
    "date" => <div class="day">
      "{locale.weekday_name(row.date.weekday(), short: true)}, {locale.date(row.date)}"
      if row.is_overdue { " " <span class="badge warning">"Not yet recorded"</span> }
    </div>
    "time" => <div class="day">
      "{locale.time(row.time)}"
      if row.overlaps { " " <span class="badge warning">"Overlaps"</span> }
    </div>
    "name" => "{row.name}"
    "reference" => <a class="row-link" href="/graves/{row.grave_id}">{row.reference}</a>
    "location" => "{row.location}"
    "place" => "{row.place}"
    else => <a
      href="/diary/{row.grave_id}/{row.booking_id}"
      aria-label="Digging order for {row.name}"
    >
      "Digging order"
    </a>
  }
}
