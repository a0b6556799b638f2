.day { display: flex; flex-wrap: wrap; align-items: baseline; gap: 0.25rem 0.5rem }
.day .badge { margin-inline: 0 }
