import server/scenarios
import ./account { joined }
import ./main { play }
import ./qualifications
import ./support/sample { Sample }

with scenarios

test "an occupation needs a name of its own, and requirements that are in the catalogue" {
  play(() => {
    sample = Sample()
    expect sample.rita.send(Server.occupations.add(Occupation { name: "electrician" })) fails e
      and e.message == "There's already an occupation with that name."
    pilot = Occupation { name: "Pilot", requirements: [sample.ielts] }
    expect sample.rita.send(Server.occupations.add(pilot)) fails e
      and e.message.contains("has just been removed")

    exam = Seen.of(sample.qualification(sample.exam))
    expect sample.rita.send(Server.qualifications.remove(sample.exam, exam)) fails e
      and e.message == "It can't be removed while it's needed for Electrician."
  })
}

test "a coach can't add, edit or remove an occupation" {
  play(() => {
    (id, ann) = (Sample().electrician, joined("ann"))
    (seen, pilot) = (ann.send(Server.occupations.one(id)).details, Occupation { name: "Pilot" })
    expect ann.send(Server.occupations.add(pilot)) fails e and e.kind is :forbidden
    expect ann.send(Server.occupations.update(id, Edit.of(seen, pilot))) fails e
      and e.kind is :forbidden
    expect ann.send(Server.occupations.remove(id, Seen.of(seen))) fails e and e.kind is :forbidden
  })
}
