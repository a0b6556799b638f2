import test_tabs { css }
import server/scenarios { anonymous, checkpoint, becomes_true, last_as_reply, wait }
import ../share/ground { Promise, level }
import ./account { signed_in }
import ./cemetery {
  Cemetery, burial_of, details, history_in, mail_to, open_cemetery, open_in_january,
  promised_burial,
}
import ./graves
import ./main { play }
import ./people { id_of, invited }
import ./promises

with scenarios

// Has Sam ask for a release, and returns the request's id.
fn asked(c: Cemetery, promise: Promise) -> Int {
  c.sam.send(Server.requests.ask(c.id, promise.id, "The ground is waterlogged"))
  c.grave().requests.last()?.id else panic("it was just asked")
}

test "a request takes nothing away, and is mailed to the holder with no names in it" {
  play(() => {
    c = open_cemetery()
    (may, since) = (c.keep("May Hale", :coffin), checkpoint())
    _ = asked(c, may)
    expect c.promised_names() == ["May Hale"]
    expect c.admin.send(Server.requests.ask(c.id, may.id, "Please")) fails e
      and e.message.contains("already been asked")

    expect becomes_true(20s, () => since.outgoing_calls("MAIL ann@example.com").size == 1)
    body = copy last_as_reply(since.outgoing_calls("MAIL ann@example.com")).body
    expect body.contains("https://app.example/graves/{c.id}") and not body.contains("Hale")
  })
}

test "only the holder declines a request, and only staff make or withdraw one" {
  play(() => {
    (c, (bo, _)) = (open_cemetery(), invited("bo"))
    may = c.keep("May", :coffin)
    expect c.ann.send(Server.requests.ask(c.id, may.id, "Why not")) fails e and e.kind is :forbidden
    expect c.sam.send(Server.requests.ask(c.id, may.id, " ")) fails e
      and e.message.contains("why you're asking")

    first = asked(c, may)
    expect c.ann.send(Server.requests.withdraw(c.id, first)) fails e and e.kind is :forbidden
    expect c.admin.send(Server.requests.decline(c.id, first)) fails e and e.kind is :forbidden
    expect bo.send(Server.requests.decline(c.id, first)) fails e and e.kind is :not_found
    c.ann.send(Server.requests.decline(c.id, first))
    expect c.sam.send(Server.requests.withdraw(c.id, first)) fails e
      and e.message.contains("already been answered")
  })
}

test "a late answer to one request doesn't answer the next" {
  play(() => {
    c = open_cemetery()
    may = c.keep("May", :coffin)
    first = asked(c, may)
    c.sam.send(Server.requests.withdraw(c.id, first))
    _ = asked(c, may)
    expect c.ann.send(Server.requests.decline(c.id, first)) fails e and e.kind is :invalid
    expect c.grave().requests.map(it => it.is_declined) == [false]
  })
}

test "a request ends with its promise, by a release or a burial" {
  play(() => {
    c = open_cemetery()
    (may, tom) = (c.keep("May", :coffin), c.keep("Tom", :coffin))
    (_, for_tom) = (asked(c, may), asked(c, tom))
    c.ann.send(Server.promises.release(c.id, may.id, ""))
    expect c.grave().requests.map(it => it.id) == [for_tom]
    c.sam.send(c.burying(promised_burial(tom, level(3))))
    expect c.grave().requests.is_empty()
  })
}

test "someone who takes over a grave is mailed about a request that's waiting" {
  play(() => {
    (c, (_, bo_id)) = (open_cemetery(), invited("bo"))
    (_, since) = (asked(c, c.keep("May", :coffin)), checkpoint())
    c.admin.send(c.giving_to(bo_id, reason: "Ann has died"))
    expect becomes_true(20s, () => since.outgoing_calls("MAIL bo@example.com").size == 1)
    expect last_as_reply(since.outgoing_calls("MAIL bo@example.com")).body
      .contains("/graves/{c.id}")
  })
}

test "staff can't ask a holder whose account is disabled, until it's enabled" {
  play(() => {
    c = open_cemetery(grave: details("A 1", 2, 0))
    mary = c.keep("Mary", :coffin)
    c.sam.send(Server.people.set_disabled(c.ann_id, true))
    (entries, since) = (c.sam.send(Server.graves.history_of(c.id)), checkpoint())
    expect c.sam.send(Server.requests.ask(c.id, mary.id, "Rock")) fails e
      and e.message.contains("has to be enabled, or the grave transferred")
    expect c.sam.send(Server.graves.history_of(c.id)) == entries
      and mail_to("ann", since).is_empty()

    c.sam.send(c.burying(burial_of("Joe Stranger", level(2))))
    expect mail_to("ann", since).size == 1
    c.sam.send(Server.people.set_disabled(c.ann_id, false))
    _ = asked(c, mary)
    expect mail_to("ann", since).map(it => it.header("subject"))
      == ["The record of your family grave has changed", "A question about your family grave"]
  })
}

type Relative = ann | bo
type Step = ask | withdraw | decline | transfer(Relative?) | set_disabled(Relative, Bool)
type Steps = List<Step> where it.size <= 12

// Each step is sent whether or not it can succeed. Few would matter without a request to begin
// with.
test "a holder is mailed exactly when a request comes to wait for them, and can then answer it" (
  steps: Steps,
) {
  set_time_limit(5m)
  play(() => {
    (c, (_, bo_id)) = (open_cemetery(), invited("bo"))
    may = c.keep("May", :coffin)
    for step in [Step.ask] + steps {
      (was_awaited, since) = (awaited(c), checkpoint())
      request_id = c.grave().requests.first()?.id else 0
      holder = c.grave().holder else "ann"
      reply = match step {
        :ask => c.sam.post_call(Server.requests.ask(c.id, may.id, "Rock"))
        :withdraw => c.sam.post_call(Server.requests.withdraw(c.id, request_id))
        :decline => {
          if not can_sign_in(holder) { continue }
          signed_in(holder).post_call(Server.requests.decline(c.id, request_id))
        }
        :transfer(to) => c.admin.post_call(c.giving_to(to.map(it => if it is :bo {
          copy bo_id
        } else {
          copy c.ann_id
        })))
        :set_disabled(who, is_disabled) =>
          c.sam.post_call(Server.people.set_disabled(id_of(c.sam, who.name), is_disabled))
      }

      expect reply.status() != 500
      wait(20s)
      for name in ["ann", "bo"] {
        mails = since.outgoing_calls("MAIL {name}@example.com")
        is_asked = not mails.is_empty() and last_as_reply(mails).body.contains("/graves/{c.id}")
        expect is_asked == (awaited(c) == name and was_awaited != name)
        expect not is_asked or can_sign_in(name)
      }
    }
  })
}

fn can_sign_in(name: Str) -> Bool {
  anonymous().post_call(Server.account.sign_in("{name}@example.com", "a-password")).status() == 200
}

// The name of the holder whose answer staff are waiting for.
fn awaited(c: Cemetery) -> Text? {
  shown = c.grave()
  if shown.requests.any(it => not it.is_declined) { shown.holder } else { none }
}

// ## Through the page

test "staff ask from the warning, the holder releases, and the burial goes ahead" with test_tabs {
  play(() => {
    c = open_cemetery()
    (_, _) = (c.keep("May", :coffin), c.keep("Tom", :coffin))
    office = c.sam.open_tab("/graves/{c.id}/burial")
    office.click("May Coffin level kept")
    office.click("Level 1 Needs the holder's release")
    office.click("Ask to release the place for Tom")
    office.type(css("textarea"), "There's rock below the first level")
    office.click("Send the request")
    expect office.is_visible("Asked about Tom") and office.is_disabled("Record this burial")
    expect c.sam.open_tab("/").texts(css("tbody .badge")) == ["Awaiting holder"]

    home = c.ann.open_tab("/")
    expect home.has_text(css(".alert"), "has asked you to release a place")
    home.click("Open grave A 1")
    expect home.has_text(css(".request"), "There's rock below the first level")
    home.click("Release the place for Tom")
    home.click("Release this place")

    // The grave has changed since Sam first saw it, so the first press is stopped.
    expect becomes_true(15s, () => office.is_visible("This isn't the deepest level"))
    office.click("I understand that this depth will be lost")
    office.click("Record this burial")
    office.click("Record this burial")
    expect office.texts(css(".level")) == ["1 May 2027", "2 Closed off", "3 Closed off"]
  })
}

test "the warning offers to ask about each place that no request is waiting on" with test_tabs {
  play(() => {
    c = open_in_january(4, kept: ["May", "Tom", "Ida"], holder_name: "Ann")
    c.ann.send(Server.requests.decline(c.id, asked(c, c.promise_to("May"))))
    _ = asked(c, c.promise_to("Tom"))
    tab = c.sam.open_tab("/graves/{c.id}/burial")
    tab.click("Someone else, in a coffin level 1 free")
    tab.click("Level 1 Needs the holder's release")
    expect tab.texts(css(".alert p")) == [
      "A burial in level 1 closes off levels 2, 3 and 4. The grave would have 0 coffin levels left, with 3 still kept for May, Tom and Ida.",
      "It can't be recorded until Ann has released 3 places.",
    ]
    expect tab.texts(css(".alert button")) == ["Ask about May", "Ask about Ida"]
    expect tab.texts(css(".alert .badge")) == ["Declined for May", "Asked about Tom"]
  })
}

test "a grave with no holder keeps its promises, and there's nobody to ask" with test_tabs {
  play(() => {
    c = open_in_january(2, kept: ["May"])
    c.admin.send(c.giving_to(none))
    tab = c.sam.open_tab("/graves/{c.id}")
    expect history_in(tab)[0] == "The grave was left with no holder on record."

    tab.click("Record a burial")
    tab.click("Someone else, in a coffin level 1 free")
    tab.click("Level 1 Needs the holder's release")
    expect tab.is_visible("It can't be recorded until a holder has released 1 place.")
    expect tab.count(css(".alert button")) == 0
    expect c.sam.send(Server.requests.ask(c.id, c.promise_to("May").id, "Rock")) fails e
      and e.message == "This grave has no holder to ask."
  })
}

test "a holder declines, and staff can ask again and then withdraw" with test_tabs {
  play(() => {
    c = open_cemetery()
    _ = asked(c, c.keep("May", :coffin))
    home = c.ann.open_tab("/graves/{c.id}")
    expect home.is_visible("Read why, and answer.") and not home.is_visible("Withdraw the request")
    home.click("Decline the request about May")
    expect not home.is_visible("Read why, and answer.")

    office = c.sam.open_tab("/graves/{c.id}")
    expect office.has_text(css(".request"), "The holder declined to release this place.")
    office.click("Ask to release the place for May")
    office.type(css("textarea"), "Would you think again?")
    office.click("Send the request")
    office.click("Withdraw the request about May")
    expect office.count(css(".request")) == 0 and c.promised_names() == ["May"]
    expect history_in(office)[..3] == [
      "The request about the place kept for May was withdrawn.",
      "The holder was asked to release the place kept for May.",
      "The holder declined to release the place kept for May.",
    ]
  })
}

test "staff who ask a disabled holder are told what to do" with test_tabs {
  play(() => {
    c = open_cemetery()
    _ = c.keep("May", :coffin)
    c.sam.send(Server.people.set_disabled(c.ann_id, true))
    office = c.sam.open_tab("/graves/{c.id}")
    office.click("Ask to release the place for May")
    office.type(css("textarea"), "There's rock below the first level")
    office.click("Send the request")
    expect office.has_text(css("dialog"), "It has to be enabled, or the grave transferred.")
    expect office.count(css(".request")) == 0
  })
}
