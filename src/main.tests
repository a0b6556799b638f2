// Scenes run the real main on a simulated network, disk and clock.
import test_tabs { open_tab }
import server/scenarios
import ../share/ground { level }
import ./cemetery { details, open_cemetery, promised_burial }
import ./people { invited }  // so that stet eval has it
import ./requests
import ./graves

// Starts the server and runs a scene. `stet eval` starts its lines with this too, but only while
// the scene is its one parameter.
pub fn play(scene: fn()) { play_with_files([], scene) }

// Each file is a path on the server's disk, and its bytes.
pub fn play_with_files(files: [(Str, [u8])], scene: fn()) {
  settings: [Str] = [
    "ADMIN_EMAIL=admin@example.com",
    "ADMIN_PASSWORD=a-password",
    "SMTP={scenarios.mail_relay_address("smtp")}",
    "MAIL_FROM=app@example.com",
    "SITE_URL=https://app.example",
  ]

  scenarios.run(main, settings: settings, files: files, scene)
}

test "the server starts with no settings and no data, and lets nobody in"
    with scenarios, test_tabs {
  scenarios.run(main, () => {
    tab = open_tab("/")
    expect tab.is_visible("Sign in") and not tab.is_visible("Create an account")
  })
}

test "a grave and its history are the same after a restart" with scenarios {
  play(() => {
    c = open_cemetery()
    c.sam.send(c.burying(promised_burial(c.keep("May", :coffin), level(2))))
    c.sam.send(Server.requests.ask(c.id, c.keep("Tom", :coffin).id, "Is he sure?"))
    (grave, entries) = (c.grave(), c.ann.send(Server.graves.history_of(c.id)))
    scenarios.kill()
    scenarios.start([])
    expect c.grave() == grave and c.ann.send(Server.graves.history_of(c.id)) == entries
    expect c.sam.send(Server.graves.register(details("a1", 1, 0))) fails e and e.kind is :invalid
  })
}
