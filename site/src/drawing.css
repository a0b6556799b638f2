.drawing {
  display: flex;
  flex-direction: column;
  gap: 0;
  margin: 0;
  overflow: hidden;
  border-radius: var(--radius);
  color: #2b2118;
  font-size: 0.875rem;
  line-height: 1.2;
  print-color-adjust: exact;
  break-inside: avoid;
}

/* Above the ground */

.sky {
  position: relative;
  display: flex;
  align-items: end;
  min-height: 8rem;
  padding: 1.25rem 0 0 16%;
  border-bottom: 0.6rem solid #5f8450;
  background: linear-gradient(#dbe7ea, #f4f1e4);
}

.yews { position: absolute; right: 6%; bottom: 0; width: 7.5rem; height: 5rem; fill: #6d8f6c }

.headstone {
  position: relative;
  display: grid;
  gap: 0.3rem;
  min-width: 6.5rem;
  max-width: 62%;
  padding: 1.9rem 1rem 1.1rem;
  border-bottom: 0.45rem solid #9b9a92;
  border-radius: 3.25rem 3.25rem 0 0;
  background: linear-gradient(100deg, #d6d5cd, #b9b8b0);
  text-align: center;
  overflow-wrap: anywhere;
}

.headstone strong { font: 600 1.08em / 1.2 var(--font-heading); letter-spacing: 0.06em; text-transform: uppercase }
.headstone span { font-size: 0.75rem }

/* Below it */

.soil {
  display: flex;
  flex: 1;
  gap: 0.75rem;
  align-items: start;
  padding: 0 0.75rem 1.5rem 0.5rem;
  background:
    radial-gradient(#0000001a 1px, #0000 1.5px) 0 0 / 19px 23px,
    radial-gradient(#ffffff30 1px, #0000 1.5px) 7px 9px / 29px 17px,
    linear-gradient(#d3bd9b, #bda27b);
}

ol { display: grid; min-width: 0; margin: 0; padding: 0; list-style: none }
li, p { margin: 0 }
path { vector-effect: non-scaling-stroke }

.shaft { flex: 3; max-width: 24rem }
.level { display: grid; grid-template-columns: 1.5rem minmax(0, 1fr); align-items: center }
.place-number { font-weight: 600; text-align: center }

.chamber {
  position: relative;
  display: grid;
  place-items: center;
  min-height: 4.6rem;
  padding: 0.9rem 1.1rem;
  border: 2px solid #8a7150;
  border-top: 0;
  border-bottom: 1px dashed #8a7150;
  background: #e6d8bd;
  text-align: center;
}

.level:last-child .chamber { border-bottom: 2px solid #8a7150 }
.chamber svg { position: absolute; inset: 0.4rem; width: calc(100% - 0.8rem); height: calc(100% - 0.8rem) }

.urns { display: flex; flex: 2; flex-wrap: wrap; gap: 0.4rem; padding-top: 0.75rem }
.urn { display: flex; flex: 1 1 9rem; align-items: center; gap: 0.4rem; min-width: 0; padding: 0.35rem 0.4rem; border-radius: 0.4rem; background: #e6d8bd; font-size: 0.93em }
.urn.free { flex-basis: 4.8rem }
.vessel { position: relative; display: grid; flex: none; place-items: center; width: 1.75rem; height: 2.1rem }
.vessel svg { position: absolute; width: 100%; height: 100% }
.vessel span { position: relative; font-size: 0.7rem; font-weight: 600 }

.words { position: relative; display: grid; min-width: 0; overflow-wrap: anywhere }

/* A long name is cut short here, and given in full in the lists. */
.words b { display: -webkit-box; overflow: hidden; -webkit-box-orient: vertical; -webkit-line-clamp: 2; font-weight: 600 }
.words small { color: inherit; font-size: 0.75rem }

/* What a place is used for */

.free path { fill: var(--free); stroke: #8d8377; stroke-dasharray: 4 3 }
.kept path { fill: var(--kept); stroke: #8f6614 }
.booked path { fill: var(--booked); stroke: #35597a }
.buried path { fill: var(--buried); stroke: #2b2118 }
.buried .chamber, .buried .vessel { color: #fbf7ee }
.closed .chamber { background: var(--closed) }
.closing .chamber { background: var(--closing) }
:is(.closed, .closing) .words { padding: 0.25rem 0.6rem; border-radius: 1rem; background: #efe9df }
.planned path { stroke: #fff; stroke-width: 2 }
.planned.buried path { fill: #2f5d43 }
.would-close .chamber { background: repeating-linear-gradient(135deg, #b5412f 0 2px, #e5b3a3 2px 7px) }
.would-close .words { background: #fff; color: #942d1d }

@media (max-width: 30rem) {
  .drawing { font-size: 0.78rem }
  .sky { padding-left: 10% }
  .soil { gap: 0.4rem; padding-inline: 0 0.4rem }
  .chamber { padding-inline: 0.8rem }
}
