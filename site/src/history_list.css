.history { display: grid; gap: 0; margin-bottom: 0; padding: 0 0 0 0.3rem; list-style: none; font-size: 0.9375rem }
.history li { position: relative; display: grid; gap: 0.1rem; margin: 0; padding: 0 0 0.9rem 1.1rem; border-left: 1px solid var(--border) }
.history li:last-child { border-color: transparent }
.history p { margin: 0 }
.history q { font-style: italic }
.history small { overflow-wrap: anywhere }

.history li::before {
  content: "";
  position: absolute;
  top: 0.45rem;
  left: -0.28rem;
  width: 0.5rem;
  height: 0.5rem;
  border-radius: 50%;
  background: var(--muted-foreground);
}
