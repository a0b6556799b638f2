// model.tests has one grave, where nothing overlaps. This plays generated steps in three, against
// the real server and a plain model of the rules about overlaps.
import extra/data_table { Query }
import server/scenarios
import ../share/ground { day, urn_place }
import ../share/plot { Booking }
import ./burials { NewBurial }
import ./cemetery { Cemetery, booked_burial, details, funeral_of, open_in_january }
import ./diary
import ./graves
import ./main { play }

// These are in the diary's order, which is neither the alphabet's nor that of their registration.
table Where | reference: Str {
  a9        | "a 9"
  b2        | "B 2"
  b10       | "B 10"
}

table When     | date: Str    | minutes: Int {
  ten          | "2027-01-11" | 600
  just_after   | "2027-01-11" | 601
  half_past    | "2027-01-11" | 630
  eleven       | "2027-01-11" | 660
  half_eleven  | "2027-01-11" | 690
  ten_next_day | "2027-01-12" | 600
}

// Staff see every overlap or all but the last, and may not confirm what they see.
type Answer = confirms | misses_one | declines
type Which = Int where 0 <= it <= 2

type Step = book(Where, When, Answer) | move(Which, When, Answer) | cancel(Which) | record(Which)

// Each booking takes an urn place of its own, and a grave has twelve.
type Steps = List<Step> where it.size <= 12

// A funeral's name is the number of the step that booked it.
data Funeral { number: Int, grave: Where, when: When }

fn in_order(booked: [Funeral]) -> List<Funeral> {
  booked.sorted_by(it => (Int(it.when), Int(it.grave)))
}

fn overlapped_by(funeral: Funeral, booked: [Funeral]) -> List<Funeral> {
  in_order(booked).filter(other => {
    other.grave != funeral.grave
      and other.when.date == funeral.when.date
      and -60 < other.when.minutes - funeral.when.minutes < 60
  })
}

fn names(booked: [Funeral]) -> List<Text> { booked.map(it => "{it.number}") }

fn saved(c: Cemetery, funeral: Funeral) -> Booking {
  c.grave().plot.bookings.first_where(it => it.name == "{funeral.number}") else panic("it's booked")
}

// Books or changes a funeral, and returns whether that was accepted.
fn arrange(c: Cemetery, booked: [Funeral], was: Funeral?, now: Funeral, answer: Answer) -> Bool {
  at = "{now.when.minutes / 60}:{(now.when.minutes % 60).zero_pad(2)}"
  var entered =
    c.confirmed(funeral_of("{now.number}", urn_place(now.number), date: now.when.date, at: at))
  expect entered.shown_overlaps.map(it => Text(it.name)) == names(overlapped_by(now, booked))
  if answer is :misses_one { _ = entered.shown_overlaps.pop() }
  entered.accepts_overlaps = answer is not :declines
  revision = c.grave().revision
  entered.note = "{revision}"  // so that a change always changes something

  to_confirm: List<Funeral> = if was == now { [] } else { overlapped_by(now, booked) }
  call = if was is some(it) { c.changing(saved(c, it), entered) } else { c.booking(entered) }
  if not to_confirm.is_empty() and answer is not :confirms {
    expect c.sam.post_call(call).status() == 400 and c.grave().revision == revision
    return false
  }

  c.sam.send(call)
  expect c.sam.send(Server.graves.history_of(c.id))[0].overlaps.map(it => Text(it.name))
    == names(to_confirm)
  true
}

test "the server warns of, refuses and marks the same overlaps as a plain model" (steps: Steps)
    with scenarios {
  set_time_limit(5m)
  play(() => {
    office = open_in_january(1)
    scenes =
      Where.all.reversed().map(it => office.with_grave(details(it.reference, 0, 12))).reversed()
    var booked = List<Funeral>()
    for i, step in steps {
      match step {
        :book(grave, when, answer) => {
          now = Funeral { number: i + 1, grave, when }
          if arrange(scenes[Int(grave)], booked, none, now, answer) { booked.push(now) }
        }
        :move(which, when, answer) => {
          was = booked.get(which) else continue
          now = Funeral { ..was, when }
          if arrange(scenes[Int(was.grave)], booked, was, now, answer) {
            _ = booked.remove(which)
            booked.push(now)
          }
        }
        :cancel(which) | :record(which) => {
          was = booked.get(which) else continue
          c = scenes[Int(was.grave)]
          burial = NewBurial { ..booked_burial(saved(c, was)), date: day("2027-01-11") }
          c.sam.send(
            if step is :cancel(_) { c.cancelling(saved(c, was)) } else { c.burying(burial) }
          )
          _ = booked.remove(which)
        }
      }

      expect office.sam.send(Server.diary.list(Query {})).rows.map(row => (row.name, row.overlaps))
        == in_order(booked).map(it => ("{it.number}", not overlapped_by(it, booked).is_empty()))
    }
  })
}
