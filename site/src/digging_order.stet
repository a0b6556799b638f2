// The sheet that the diggers take to a grave.
import icons { Icon }
import locale
import ../../src/diary { DiggingOrder }
import ./drawing { Drawing }
import ./layout { Shell }

view OrderScreen(id: Text, booking_id: Int) at "/diary/{id}/{booking_id}" in Shell {
  live order = await Server.diary.order(id, booking_id)

  <title>"Digging order, {@order.details.reference}"</title>
  <main class="flow one-sheet">
    <header>
      <hgroup>
        <h1>"Digging order"</h1>
        <p><a href="/graves/{id}">"{@order.details.family} family grave"</a></p>
      </hgroup>
      <button on.click={Window.print()}><Icon name={icons.printer}/>"Print"</button>
    </header>
    <div class="order">
      <Particulars order={@order}/>
      <div class="sketch"><Drawing details={@order.details} plot={@order.plot}/></div>
    </div>
  </main>
}

view Particulars(order: DiggingOrder) {
  live booking = order.booking

  <dl>
    <Line label="Date">
      "{locale.weekday_name(@booking.date.weekday())}, {locale.date(@booking.date, :long)}"
    </Line>
    <Line label="Time">"{locale.time(@booking.time)}"</Line>
    <Line label="Name">"{@booking.name}"</Line>
    <Line label="Plot">"{order.details.reference}"</Line>
    if not order.details.location.is_blank() {
      <Line label="Location">"{order.details.location}"</Line>
    }
    <Line label="Place">
      "{@booking.place.title()}"
      if @booking.place.kind is :coffin { ", counting from the surface" }
    </Line>
    if @booking.place.kind is :coffin {
      <Line label="Beneath">
        if order.beneath is some(burial) {
          "{burial.name} lies beneath, in {burial.place.label()}, buried on {locale.date(burial.date, :long)}."
        } else {
          "No burial is recorded beneath."
        }
      </Line>
    }
    if not @booking.note.is_blank() { <Line label="Note">"{@booking.note}"</Line> }
  </dl>
}

view Line(label: Str, children: view()) { <div><dt>{label}</dt><dd>children()</dd></div> }
