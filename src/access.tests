import calls { Seen }
import extra/data_table { Query }
import server/access_test { Customer }
import server/request_search
import server/scenarios { TestClient, anonymous }
import server/two_worlds
import ../share/ground { PlaceNumber, level, urn_place }
import ./account { signed_in }
import ./burials
import ./cemetery { Cemetery, burial_of, details, funeral_of, open_cemetery }
import ./diary
import ./funerals { Arrangements }
import ./grave { Details }
import ./main { play }
import ./people { invited }
import ./graves
import ./holders
import ./promises
import ./requests

// This fails if a user can see or change what's another's, or use what's only for staff. It finds
// each export by itself.
test "each route keeps users apart" with scenarios {
  set_time_limit(5m)
  access_test.run(play, name => set_up_users(name, leaves_booking: true), [
    :shared("/_calls/account/join"),
    :shared("/_calls/reset/*"),
  ])
}

// The test above lets a `:shared` route send anything. This one plays a scene twice, changing only
// a secret, and fails if any route then sends an outsider something different.
test "only staff can tell what a member's email address is" with scenarios {
  set_time_limit(5m)
  two_worlds.run(play, worlds => {
    (admin, (bo, _)) = (signed_in("admin"), invited("bo"))
    _ = worlds.secretly_either(
      owner: admin,
      outsiders: [bo, anonymous()],
      () => admin.post_call(Server.people.invite("Ann", "ann@example.com", :member)),
      () => admin.post_call(Server.people.invite("Ann", "amy@example.com", :member)),
    )

    expect bo.send(Server.requests.withdraw("a-grave", 1)) fails e and e.kind is :forbidden
    try_to_book(bo, "a-grave")
  })
}

test "another holder can't tell that a place has been kept in a grave" with scenarios {
  set_time_limit(5m)
  two_worlds.run(play, worlds => {
    (c, (bo, bo_id)) = (open_cemetery(), invited("bo"))
    own_id = c.sam.send(Server.graves.register(details("B 1", 2, 0)))
    c.sam.send(Server.holders.change(own_id, Seen.of(1), bo_id, ""))
    _ = worlds.secretly(
      owner: c.ann,
      outsiders: [bo, anonymous()],
      () => c.ann.post_call(Server.promises.keep(c.id, "May", "My sister", :coffin)),
    )

    expect bo.send(Server.promises.keep(c.id, "May", "", :coffin)) fails e and e.kind is :not_found
    expect bo.send(Server.promises.release(c.id, 3, "")) fails e and e.kind is :not_found
    expect bo.send(Server.requests.decline(c.id, 3)) fails e and e.kind is :not_found
    expect bo.send(Server.requests.withdraw(c.id, 3)) fails e and e.kind is :forbidden
    try_to_book(bo, c.id)
  })
}

test "no request breaks a rule, or makes the server panic" (seed: request_search.Seed)
    with scenarios {
  set_time_limit(10m)

  // The search replays the set-up's bookings, which would overlap one that it had left.
  request_search.run(play, seed, name => set_up_users(name, leaves_booking: false))
}

// List what a lower role may use after `except`, so that a route that's added later is refused too.
const only_for_admins = """
  /_calls/people/* except /_calls/people/list /_calls/people/invite /_calls/people/withdraw
  /_calls/people/set_disabled
  """

fn funeral_in(name: Str, urn_number: PlaceNumber, hour: Int = 11) -> Arrangements {
  funeral_of(name, urn_place(urn_number), date: "2027-12-01", at: "{hour}:00")
}

// two_worlds can't make up these calls' arguments.
fn try_to_book(outsider: TestClient, id: Str) {
  for call in [
    Server.funerals.book(id, Seen.of(3), 3, funeral_in("May", 1)),
    Server.funerals.change(id, Seen.of(3), 3, funeral_in("May", 1)),
  ] {
    expect outsider.send(call) fails e and e.kind is :forbidden
  }
}

// This is called for each of two users, on one server. If the test can't make an export work, it
// prints a line to add here, and a release waits for that.
fn set_up_users(name: Str, leaves_booking: Bool) -> Customer {
  ((holder, holder_id), (signed_out, _), admin) =
    (invited(name), invited("old-{name}"), signed_in("admin"))
  expect signed_out.post("/_calls/sign_out", "").status() == 204
  ((clerk, _), (leaver, leaver_id)) =
    (invited("clerk-{name}", :staff), invited("left-{name}", :staff))
  id = clerk.send(Server.graves.register(Details { ..details(name, 3, 2), family: name }))
  clerk.send(Server.holders.change(id, Seen.of(1), holder_id, ""))
  clerk.send(Server.burials.record(id, Seen.of(2), burial_of("Joe {name}", level(3))))

  // Both users have to send the same kinds of request, so their funerals can't overlap.
  hour = 11 + clerk.send(Server.diary.list(Query {})).total
  (first, second) =
    (funeral_in("Kit {name}", 1, hour: hour), funeral_in("Kit {name}", 2, hour: hour))
  _ = clerk.send(Server.diary.overlaps_at(id, (first.date, first.time)))
  clerk.send(Server.funerals.book(id, Seen.of(3), none, first))
  clerk.send(Server.funerals.change(id, Seen.of(4), 4, second))
  clerk.send(Server.funerals.cancel(id, Seen.of(5), 4, "Put off by {name}"))
  clerk.send(Server.funerals.book(id, Seen.of(6), none, second))
  holder.send(Server.promises.keep(id, "May {name}", "", :coffin))
  promise_id = holder.send(Server.graves.one(id)).plot.promises[0].id
  clerk.send(Server.requests.ask(id, promise_id, "For {name}"))
  holder.send(Server.requests.decline(id, holder.send(Server.graves.one(id)).requests[0].id))
  clerk.send(Server.requests.ask(id, promise_id, "Again for {name}"))
  if not leaves_booking {
    clerk.send(Server.funerals.cancel(id, Seen.of(11), 7, "Put off again"))
  }

  c = Cemetery { admin, sam: clerk, ann: holder, ann_id: holder_id, id }
  _ = clerk.send(c.correcting(c.grave().plot.ground.burials[0], "Joseph {name}", "2020-05-02"))

  Customer {
    people: [holder],
    staff: [copy admin, copy clerk],  // They may see every user's data.
    staff_only: [
      "/_calls/people/*", "/_calls/graves/register", "/_calls/graves/amend", "/_calls/holders/*",
      "/_calls/burials/*", "/_calls/register/*", "/_calls/requests/ask",
      "/_calls/requests/withdraw", "/_calls/graves/author_emails", "/_calls/funerals/*",
      "/_calls/diary/*", "/_calls/dates/*",
    ],
    refused: [(signed_out, "/_calls/account/my_name"), (clerk, only_for_admins)],
    leavers: [(leaver, admin.new_call(Server.people.set_disabled(leaver_id, true)))],
  }
}
