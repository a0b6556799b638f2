.request { display: grid; flex: 1 0 100%; justify-items: start; gap: 0.5rem; font-size: 0.9375rem }
.request p { margin: 0 }
.request q { font-style: italic }
