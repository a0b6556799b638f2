// What an earlier build saved still opens and can be used, even if it would now be refused.
import test_tabs
import server/scenarios
import ../share/ground { level }
import ./account { signed_in }
import ./cemetery { Cemetery, booked_burial, details, funeral_of, promised_burial }
import ./grave { Details }
import ./graves
import ./main { play_with_files }
import ./people { id_of }
import ./promises

with scenarios

// A scene wrote this data folder on 11 January 2027, with the build of commit ee33220. Ann holds
// four graves of two levels:
// - A 1, where May was buried as promised and then struck out.
// - B-2, with levels kept for "J. R. Hale" and "J.R. Hale".
// - B–2, with an en dash, which is unused.
// - C 1, where Joe was buried on 1 May 0026.
const saved_files = embed "earlier_data/"

fn play_earlier(scene: fn()) {
  paths = saved_files.map(file => "data/{file.0}")
  play_with_files(List.filled_by(paths.size, i => (paths[i][..], saved_files[i].1)), scene)
}

fn saved_grave(reference: Str) -> Cemetery {
  (admin, sam, ann) = (signed_in("admin"), signed_in("sam"), signed_in("ann"))
  grave = ann.send(Server.graves.mine()).first_where(it => it.details.reference == reference)
    else panic("no grave was saved with that reference")
  Cemetery { ann_id: id_of(admin, "ann"), admin, sam, ann, id: grave.id }
}

test "doubles that are already saved can be amended, booked, buried and released" {
  play_earlier(() => {
    (first, second) = (saved_grave("B-2"), saved_grave("B–2"))
    expect first.promised_names() == ["J. R. Hale", "J.R. Hale"]
    for c in [first, second] {
      deeper = Details { ..details(c.grave().details.reference, 3, 0), location: "By the yew" }
      c.amend(deeper)
      expect c.grave().details == deeper
    }

    burial = if each(false, true) {
      booked_burial(first.book(funeral_of("J. R. Hale", level(3), date: "2027-03-01")))
    } else {
      promised_burial(first.promise_to("J. R. Hale"), level(3))
    }

    first.sam.send(first.burying(burial))
    expect first.promised_names() == ["J.R. Hale"]
    first.ann.send(Server.promises.release(first.id, first.promise_to("J.R. Hale").id, ""))
    expect first.promised_names().is_empty()
  })
}

test "a reference that's saved twice isn't given again, and either grave can take a new one" {
  play_earlier(() => {
    c = saved_grave("B–2")
    expect c.sam.send(Server.graves.register(details("B—2", 2, 0))) fails e
      and e.message == "Another grave has that reference."
    expect c.sam.send(c.amending(details("B-2", 2, 0))) fails e
      and e.message == "Another grave has that reference."
    c.amend(details("B-2 (void)", 2, 0))
  })
}

test "saved entries say that a kept place was used, and then restored" with test_tabs {
  play_earlier(() => {
    c = saved_grave("A 1")
    expect c.history_for(c.ann)[..2] == [
      "The burial of May in level 2 was struck out. The place is kept for them again.",
      "May was buried in level 2 on Jan 11, 2027. This used the place kept for them.",
    ]
  })
}

test "a burial that's saved in the year 26 is shown, and can be corrected or struck out"
    with test_tabs {
  play_earlier(() => {
    c = saved_grave("C 1")
    _ = c.keep("May", :coffin)
    tab = c.sam.open_tab("/graves/{c.id}")
    expect tab.is_visible("Buried on May 1, 26 in level 2")
    tab.click("Correct the burial of Joe")
    tab.type("Their full name", "Joe Hale")
    tab.click("Save")
    expect tab.is_visible("That date is too long ago. Check the year.")

    if each(false, true) {
      c.admin.send(c.striking_out_latest())
      expect c.grave().plot.ground.burials.is_empty()
    } else {
      tab.type("Date of burial", "2026-05-01")
      tab.click("Save")
      expect tab.is_visible("Buried on May 1, 2026 in level 2")
    }
  })
}
