// The people for whom places are kept in a grave.
import ../../share/ground { Promise }
import ../../src/graves { ShownGrave }

pub view Promises(grave: ShownGrave) {
  <section>
    <header><h2>"Places kept"</h2></header>
    if grave.plot.promises.is_empty() { <p class="muted">"No place is being kept for anyone."</p> }
    <ul class="list promises">
      for promise in grave.plot.promises { <PromiseRow promise={promise}/> }
    </ul>
  </section>
}

view PromiseRow(promise: Promise) {
  <li>
    <div>
      {promise.name}
      <small>
        {promise.kind.title}
        if not promise.note.is_blank() { " · {promise.note}" }
      </small>
    </div>
  </li>
}
