/* The buttons take a line of their own, below their booking. */
.bookings > li { flex-wrap: wrap }
.bookings > li > .row { flex: 1 0 100%; display: flex; --gap: 0.25rem }
.bookings q { font-size: 0.9375rem; font-style: italic }
