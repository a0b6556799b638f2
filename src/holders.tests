import test_tabs { css }
import server/scenarios { anonymous, becomes_true, checkpoint, wait }
import ./account { mailed_code, signed_in }
import ./cemetery { open_cemetery }
import ./main { play }
import ./people { id_of, invited }
import ./graves
import ./reset

with scenarios

test "only an admin transfers a grave, with a reason, and its former holder then can't see it" {
  play(() => {
    (c, (bo, bo_id)) = (open_cemetery(), invited("bo"))
    expect c.sam.send(c.giving_to(bo_id)) fails e and e.message == "Only an admin can do that."
    expect c.ann.send(c.giving_to(bo_id)) fails e and e.kind is :forbidden
    expect c.admin.send(c.giving_to(bo_id, reason: " ")) fails e and e.message.contains("Say why")

    (from_old_screen, since) = (c.giving_to(none), checkpoint())
    c.admin.send(c.giving_to(bo_id))
    expect becomes_true(20s, () => since.outgoing_calls("MAIL ann@example.com").size == 1)
    expect c.admin.send(from_old_screen) fails e and e.code == "changed_elsewhere"
    expect bo.send(Server.graves.one(c.id)).holder == "bo"
    expect c.ann.send(Server.graves.one(c.id)) fails e and e.kind is :not_found
  })
}

test "nobody makes themselves the holder, or gives a grave to someone who can't sign in" {
  play(() => {
    (c, (_, bo_id)) = (open_cemetery(), invited("bo"))
    c.sam.send(Server.people.set_disabled(bo_id, true))
    expect c.admin.send(c.giving_to(id_of(c.admin, "admin"))) fails e
      and e.message.contains("Ask a colleague")
    expect c.admin.send(c.giving_to(each(copy bo_id, "nobody"))) fails e
      and e.message.contains("disabled or deleted")
  })
}

test "an invitation isn't deleted while that person holds a grave" {
  play(() => {
    c = open_cemetery()
    c.sam.send(Server.people.invite("bo", "bo@example.com", :member))
    bo_id = id_of(c.sam, "bo")
    c.admin.send(c.giving_to(bo_id))
    expect c.sam.send(Server.people.withdraw(bo_id)) fails e and e.message.contains("hold a grave")
    c.admin.send(c.giving_to(none))
    c.sam.send(Server.people.withdraw(bo_id))
  })
}

test "a second invitation to a holder's address doesn't put their grave in another name" {
  play(() => {
    c = open_cemetery()
    c.sam.send(Server.people.invite("Bo Hale", "bo@example.com", :member))
    c.admin.send(c.giving_to(id_of(c.sam, "bo")))
    expect c.sam.send(Server.people.invite("Cy Marsh", "bo@example.com", :member)) fails e
      and e.message.contains("Bo Hale, who holds a grave")
    expect c.grave().holder == "Bo Hale"
  })
}

test "a holder can be invited again, and anyone else's invitation can be corrected" {
  play(() => {
    c = open_cemetery()
    c.sam.send(Server.people.invite("Bo Hall", "bo@example.com", :member))
    c.sam.send(Server.people.invite("Bo Hale", "bo@example.com", :member))
    c.admin.send(c.giving_to(id_of(c.sam, "bo")))
    wait(200h)

    since = checkpoint()
    c.sam.send(Server.people.invite("bo  hale", "bo@example.com", :member))
    anonymous().send(Server.reset.set_password(mailed_code("bo", since), "a-password"))
    expect signed_in("bo").send(Server.graves.one(c.id)).holder == "Bo Hale"
  })
}

// ## Through the page

test "an admin takes a grave from its holder, whose screen loses it, and staff name another"
    with test_tabs {
  play(() => {
    (c, _) = (open_cemetery(), invited("bo"))
    (home, clerk, office) = (
      c.ann.open_tab("/graves/{c.id}"),
      c.sam.open_tab("/graves/{c.id}"),
      c.admin.open_tab("/graves/{c.id}"),
    )
    expect not clerk.is_visible("Transfer")
    office.click("Transfer")
    office.click("There's no new holder yet")
    office.type(css("textarea"), "Ann has given it up")
    office.click("Record the holder")
    expect office.is_visible("Plot A 1 · No holder on record")
    expect becomes_true(15s, () => home.count(css(".drawing")) == 0)

    expect becomes_true(15s, () => clerk.is_visible("Name the holder"))
    clerk.click("Name the holder")
    clerk.type("New holder", "bo")
    clerk.click("bo (bo@example.com)")
    clerk.click("Record the holder")
    expect clerk.is_visible("Plot A 1 · Held by bo")
  })
}
