.warning-box { display: grid; gap: 0.5rem }
.warning-box p { margin: 0 }
