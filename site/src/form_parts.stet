// The parts that the forms share.
import ./layout { Field }

pub view Buttons(accept: Str, is_destructive: Bool = false, is_disabled: Bool = false, on.cancel) {
  <footer>
    <button type="button" on.click={on.cancel()}>"Cancel"</button>
    <button class={if is_destructive { "danger" } else { "primary" }} disabled={is_disabled}>
      {accept}
    </button>
  </footer>
}

// A few sentences that go in the grave's history.
pub view NoteField(label: Str, ...textarea) {
  <div><label>{label} <textarea rows="2" ...></textarea></label></div>
}

// Without `min`, Stet would stop a year before 1000 in its own words, and not the server's.
pub view BurialDateField(...input) {
  <Field label="Date of burial" type="date" min="0001-01-01" required .../>
}

// A radio button, for a fieldset that has the class `choices`.
pub view Choice(label: Str, detail: Str, ...input) {
  <label>
    <input type="radio" .../>
    <span><span>{label}</span><small>" {detail}"</small></span>
  </label>
}
