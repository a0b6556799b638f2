// Two accounts can have one name, so the history has to tell them apart.
import test_tabs { BrowserTab, css }
import server/scenarios
import ./cemetery { details, open_cemetery }
import ./main { play }
import ./people { invited }
import ./promises

with scenarios, test_tabs

// Each entry's author as the page gives them, newest first, without the time.
fn authors(tab: BrowserTab) -> List<Text> {
  tab.texts(css(".history small")).map(line => Text(line.cut_text(", Mar ").0))
}

test "a release from another account in the holder's name doesn't read as theirs" {
  play(() => {
    c = open_cemetery(grave: details("A 1", 2, 0), holder_name: "Ann Hale")
    (mary, (other, other_id)) = (c.keep("Mary", :coffin), invited("other", shown_as: "Ann Hale"))
    c.admin.send(c.giving_to(other_id))
    other.send(Server.promises.release(c.id, mary.id, ""))
    c.admin.send(c.giving_to(c.ann_id))

    home = c.ann.open_tab("/graves/{c.id}")
    expect authors(home) == ["Admin", "Ann Hale", "Admin", "Ann Hale (you)", "sam", "sam"]
    expect ["other", "sam", "admin"].all(
      it => not home.received_text().contains("{it}@example.com")
    )

    office = c.sam.open_tab("/graves/{c.id}")
    expect authors(office) == [
      "Admin, admin@example.com",
      "Ann Hale, other@example.com",
      "Admin, admin@example.com",
      "Ann Hale, ann@example.com",
      "sam (you), sam@example.com",
      "sam (you), sam@example.com",
    ]
    expect office.received_text().contains("other@example.com")
  })
}
