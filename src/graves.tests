import server/scenarios
import ../share/ground { Capacity }
import ./account { joined, signed_in }
import ./main { play }

with scenarios

fn details(levels: Int, urn_places: Int) -> Details {
  Details {
    reference: "A 1",
    family: "Hale",
    location: "",
    capacity: Capacity { levels, urn_places },
  }
}

test "only staff register a grave, and it has to have a place" {
  play(() => {
    (admin, ann) = (signed_in("admin"), joined("ann"))
    _ = admin.send(Server.graves.register(details(3, 2)))
    expect admin.send(Server.graves.register(details(0, 0))) fails e and e.kind is :invalid
    expect ann.send(Server.graves.register(details(3, 2))) fails e and e.kind is :forbidden
  })
}
