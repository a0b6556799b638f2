// The example in README.md, step by step.
import test_tabs { css, open_tab }
import server/scenarios { becomes_true, checkpoint }
import ./account { mailed_code, sign_in_by_form }
import ./main { play }

test "an empty register gets a grave, a promise, a warning, a release and a burial"
    with scenarios, test_tabs {
  play(() => {
    office = open_tab("/")
    sign_in_by_form(office, "admin", "a-password")
    office.click("Register a grave")
    office.type("Plot reference", "A 1")
    office.type("Family name", "Hale")
    office.type("Coffin levels", "2")
    office.type("Urn places", "0")
    office.click("Register")

    since = checkpoint()
    office.click("People")
    office.click("Invite someone")
    office.type("Their name", "Ann Hale")
    office.type("Their email", "ann@example.com")
    office.click("Invite")
    home = open_tab("/reset#{mailed_code("ann", since)}", browser: "private window")
    home.type("Password", "a-password")
    home.click("Set password")
    home.click("Sign in with it")
    sign_in_by_form(home, "ann", "a-password")

    office.click("Register")
    office.click("A 1")
    office.click("Name the holder")
    office.type("New holder", "Ann")
    office.click("Ann Hale (ann@example.com)")
    office.click("Record the holder")

    expect becomes_true(15s, () => home.is_visible("Open this grave"))
    home.click("Open grave A 1")
    home.click("Keep a place")
    home.type("Their full name", "May Hale")
    home.click("Keep this place")
    expect home.texts(css(".level")) == ["1 Free", "2 Kept for May Hale"]

    office.click("Record a burial")
    office.click("Someone else, in a coffin level 1 free")
    office.type("Their full name", "Joe Hale")
    office.click("Level 1 Needs the holder's release")
    expect office.texts(css(".alert p")) == [
      "A burial in level 1 closes off level 2. The grave would have 0 coffin levels left, with 1 still kept for May Hale.",
      "It can't be recorded until Ann Hale has released 1 place.",
    ]
    office.click("Ask to release the place for May Hale")
    office.type(css("textarea"), "There's rock below the first level")
    office.click("Send the request")

    expect becomes_true(15s, () => home.has_text(css("main"), "There's rock below the first level"))
    home.click("Release the place for May Hale")
    home.click("Release this place")

    expect becomes_true(15s, () => office.is_visible("This isn't the deepest level"))
    office.click("I understand that this depth will be lost")
    office.click("Record this burial")
    expect office.has_text(css("body"), "has changed since")
    office.click("Record this burial")
    expect office.texts(css(".level")) == ["1 Joe Hale 2027", "2 Closed off"]
  })
}
