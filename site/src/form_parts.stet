// The parts that the dialogs' forms share.

pub view Buttons(accept: Str, is_destructive: Bool = false, on.cancel) {
  <footer>
    <button type="button" on.click={on.cancel()}>"Cancel"</button>
    <button class={if is_destructive { "danger" } else { "primary" }}>
      {accept}
    </button>
  </footer>
}

// A few sentences that go in the grave's history.
pub view NoteField(label: Str, ...textarea) {
  <div><label>{label} <textarea rows="2" ...></textarea></label></div>
}
