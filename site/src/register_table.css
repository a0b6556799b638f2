.family small { display: block }
.places { display: flex; align-items: center; gap: 0.6rem }

/* Urn places are a block of dots, and levels a stack of bars. */
.marks { --mark-width: 0.6rem; --mark-height: 0.6rem; --mark-radius: 50%; display: flex; flex-wrap: wrap; gap: 2px; width: 2.8rem }
.marks.stacked { --mark-width: 2rem; --mark-height: 0.45rem; --mark-radius: 2px; flex-direction: column; width: auto; padding-block: 0.25rem }
