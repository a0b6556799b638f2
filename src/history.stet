// What a grave's history is made of. An entry has people's names as they were at the time.
import ../share/ground { Note, Promise }
import ./grave { Details }

pub type Event =
  | registered(Details)
  | amended(was: Details, now: Details)
  | holder_changed(name: Text?, reason: Note)
  | promised(Promise)
  | released(promise: Promise, note: Note)

pub data Entry { at: Moment, author_id: Text, author: Text, event: Event }
