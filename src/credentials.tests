import server/scenarios { anonymous }
import ./account { joined }
import ./main { play }
import ./people { researcher }

with scenarios

const diploma = Credential { name: "Diploma", origin: "Syria" }

test "a credential is listed once, however it's typed" {
  play(() => {
    rita = researcher()
    _ = rita.send(Server.credentials.add(diploma))
    again = Credential { name: "DIPLOMA ", origin: " syria" }
    expect rita.send(Server.credentials.add(again)) fails e
      and e.message == "That credential is already listed."
    _ = rita.send(Server.credentials.add(Credential { name: "Diploma", origin: "Sudan" }))
  })
}

test "a coach can only read the credentials, and a visitor can't even do that" {
  play(() => {
    (id, ann) = (researcher().send(Server.credentials.add(diploma)), joined("ann"))
    degree = Credential { name: "Degree", origin: "Syria" }
    expect ann.send(Server.credentials.add(degree)) fails e and e.kind is :forbidden
    expect ann.send(Server.credentials.update(id, Edit.of(diploma, degree))) fails e
      and e.kind is :forbidden
    expect ann.send(Server.credentials.remove(id, Seen.of(diploma))) fails e
      and e.kind is :forbidden
    expect ann.send(Server.credentials.list()).map(listed => listed.details) == [diploma]
    expect anonymous().send(Server.credentials.list()) fails e and e.kind is :signed_out
  })
}

test "a screen that's out of date can't change or remove a credential" {
  play(() => {
    rita = researcher()
    id = rita.send(Server.credentials.add(diploma))
    renaming = Edit.of(diploma, Credential { name: "Degree", origin: "Syria" })
    _ = rita.send(Server.credentials.update(id, renaming))
    moving = Edit.of(diploma, Credential { name: "Diploma", origin: "Iraq" })
    expect rita.send(Server.credentials.update(id, moving)) fails e
      and e.code == "changed_elsewhere"
    expect rita.send(Server.credentials.remove(id, Seen.of(diploma))) fails e
      and e.code == "changed_elsewhere"
  })
}
