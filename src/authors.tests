// Two accounts can have one name, so the history has to tell them apart.
import test_tabs { BrowserTab, css }
import server/scenarios { becomes_true }
import ../share/spelling
import ./cemetery { details, open_cemetery }
import ./main { play }
import ./people { id_of, invited }
import ./promises
import ./roles { Role }
import ./graves

with scenarios, test_tabs

// Each entry's author as the page gives them, newest first, without the time.
fn authors(tab: BrowserTab) -> List<Text> {
  tab.texts(css(".history small")).map(line => Text(line.cut_text(", Mar ").0))
}

test "a release from another account in the holder's name doesn't read as theirs" {
  play(() => {
    c = open_cemetery(grave: details("A 1", 2, 0), holder_name: "Ann Hale")
    (mary, (other, other_id)) = (c.keep("Mary", :coffin), invited("other", shown_as: "Ann Hale"))
    c.admin.send(c.giving_to(other_id))
    other.send(Server.promises.release(c.id, mary.id, ""))
    c.admin.send(c.giving_to(c.ann_id))

    home = c.ann.open_tab("/graves/{c.id}")
    expect authors(home) == ["Admin", "Ann Hale", "Admin", "Ann Hale (you)", "sam", "sam"]
    expect ["other", "sam", "admin"].all(
      it => not home.received_text().contains("{it}@example.com")
    )

    expect c.ann.send(Server.graves.author_emails(c.id)) fails e and e.kind is :forbidden

    office = c.sam.open_tab("/graves/{c.id}")
    expect authors(office) == [
      "Admin, admin@example.com",
      "Ann Hale, other@example.com",
      "Admin, admin@example.com",
      "Ann Hale, ann@example.com",
      "sam (you), sam@example.com",
      "sam (you), sam@example.com",
    ]
    expect office.received_text().contains("other@example.com")
  })
}

// The names that an admin might give a second account.
table Guise   | text: Str {
  same        | "Ann Hale"
  marked      | "Ann Hale (you)"
  oddly_typed | "Ann Hale\u{a0}（Y\u{200b}ou）"
  addressed   | "Ann Hale, ann@example.com"
}

type Account = ann | other
type Turns = List<Account> where 1 <= it.size <= 4

// The accounts take turns to hold the grave, and each keeps a place and then reads the history.
test "whatever an account is called, a reader can tell their own entries, and staff everyone's" (
  guise: Guise,
  other_role: Role,
  turns: Turns,
) {
  set_time_limit(5m)
  play(() => {
    c = open_cemetery(grave: details("A 1", 0, 4), holder_name: "Ann Hale")
    (other, other_id) = invited("other", other_role, shown_as: guise.text)
    var made_by: List<Text> = ["sam", "sam"], holder = Account.ann
    for i, account in turns {
      (client, id) = if account is :ann {
        (copy c.ann, copy c.ann_id)
      } else {
        (copy other, copy other_id)
      }

      if account != holder {
        c.admin.send(c.giving_to(id))
        made_by.insert(0, "admin")
        holder = account
      }

      client.send(Server.promises.keep(c.id, "Child {i}", "", :urn))
      made_by.insert(0, account.name)
      is_staff = account is :other and other_role is not :member
      check_authors(client.open_tab("/graves/{c.id}"), account.name, is_staff, made_by)
    }

    check_authors(c.sam.open_tab("/graves/{c.id}"), "sam", true, made_by)
  })
}

// `made_by` has the account that made each entry, newest first.
fn check_authors(tab: BrowserTab, reader: Str, is_staff: Bool, made_by: [Text]) {
  lines = authors(tab)
  expect lines.size == made_by.size
  for i, author in made_by {
    address: Text = ", {author}@example.com"
    named = if is_staff { lines[i].strip_suffix(address) } else { some(lines[i][..]) }
    expect named is some(words)
      and spelling.name_key(words).ends_with("(you)") == (author == reader)
  }

  // Ann's address is left out, since it may have been typed as a name.
  for name in ["other", "sam", "admin"] {
    expect is_staff or name == reader or not tab.received_text().contains("{name}@example.com")
  }

  tab.close()
}

test "an open history gains each new entry, and keeps the address of someone who has left" {
  play(() => {
    c = open_cemetery()
    office = c.admin.open_tab("/graves/{c.id}")
    c.admin.send(Server.people.set_disabled(id_of(c.admin, "sam"), true))
    c.ann.send(Server.promises.keep(c.id, "Mary", "", :coffin))
    expected: List<Text> = ["ann, ann@example.com", "sam, sam@example.com", "sam, sam@example.com"]
    expect becomes_true(15s, () => authors(office) == expected)
  })
}
