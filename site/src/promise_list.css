/* A request takes a line of its own, below its promise. */
.promises > li { flex-wrap: wrap }
