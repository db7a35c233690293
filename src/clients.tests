import server/scenarios { TestClient, anonymous, kill, start }
import ./account { joined, signed_in }
import ./main { play }
import ./people { researcher }

with scenarios

pub const amal = Profile { name: "Amal", budget: 600 }

pub fn add_amal(coach: TestClient) -> Text { coach.send(Server.clients.add(amal)) }

test "nobody but their coach can see, edit or delete a client, not even an admin" {
  play(() => {
    ann = joined("ann")
    id = add_amal(ann)
    for other in [joined("bo"), researcher(), signed_in("admin")] {
      expect other.send(Server.clients.profile(id)) fails e and e.kind is :not_found
      expect other.send(Server.clients.update(id, Edit.of(amal, amal))) fails e
        and e.kind is :not_found
      expect other.send(Server.clients.remove(id, Seen.of(amal))) fails e and e.kind is :not_found
    }

    expect anonymous().send(Server.clients.profile(id)) fails e and e.kind is :signed_out
    kill()
    start([])
    expect ann.send(Server.clients.profile(id)) == amal
  })
}

test "a researcher can't take on a client" {
  play(() => {
    expect add_amal(researcher()) fails e and e.message == "Only a coach can take on a client."
  })
}

test "a screen that's out of date can't overwrite or delete a client" {
  play(() => {
    ann = joined("ann")
    id = add_amal(ann)
    _ = ann.send(Server.clients.update(id, Edit.of(amal, Profile { ..amal, budget: 900 })))
    noting = Edit.of(amal, Profile { ..amal, notes: "Prefers evenings" })
    expect ann.send(Server.clients.update(id, noting)) fails e and e.code == "changed_elsewhere"
    expect ann.send(Server.clients.remove(id, Seen.of(amal))) fails e
      and e.code == "changed_elsewhere"
  })
}
