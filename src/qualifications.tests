import tasks
import server/scenarios
import ./account { joined }
import ./credentials
import ./main { play }
import ./support/sample { Sample }
import ./support/days { date }

with scenarios

test "start dates are saved in order and once each, and only those to come are offered" {
  play(() => {
    sample = Sample()
    sample.change(sample.exam, it => it.start_dates = [
      date(6, 1), date(2, 28), date(3, 1), date(6, 1),
    ])
    page = sample.rita.send(Server.qualifications.one(sample.exam))
    expect page.details.start_dates == [date(2, 28), date(3, 1), date(6, 1)]
    expect page.upcoming.map(session => "{session.start}") == ["2027-03-01", "2027-06-01"]
  })
}

test "a circle, a name that's taken and an unknown entry are each refused" {
  play(() => {
    sample = Sample()
    before = sample.qualification(sample.english)
    for id in [sample.english, sample.wiring, sample.exam] {
      expect sample.change(sample.english, it => it.prerequisites.push(id)) fails e
        and e.message.contains("go round in a circle")
    }

    expect sample.change(sample.english, it => it.name = " wiring") fails e
      and e.message.contains("already a qualification")
    expect sample.change(sample.english, it => it.prerequisites.push(sample.ielts)) fails e
      and e.message.contains("has just been removed")
    expect sample.change(sample.english, it => it.equivalents.push("gone")) fails e
      and e.message.contains("has just been removed")
    expect sample.qualification(sample.english) == before
  })
}

test "of two edits at once that would make a circle between them, just one is saved" {
  play(() => {
    sample = Sample()
    edits = [(sample.wiring, sample.safety), (sample.safety, sample.wiring)].map(((id, other)) => {
      seen = sample.qualification(id)
      Server.qualifications.update(id, Edit.of(seen, Qualification {
        ..seen,
        prerequisites: [other],
      }))
    })

    simulate(only: [], () => {
      replies = tasks.map_index(2, i => sample.rita.post_call(edits[i]))
      expect replies.count(reply => reply.status() == 200) == 1
      expect replies.count(reply => reply.contains("go round in a circle")) == 1
    })
  })
}

test "nothing is removed while another entry refers to it" {
  play(() => {
    sample = Sample()
    removing =
      Server.qualifications.remove(sample.english, Seen.of(sample.qualification(sample.english)))
    expect sample.rita.send(removing) fails e
      and e.message == "It can't be removed while it's needed for Safety, Wiring, Electrician."

    ielts = catalogue.Credential { name: "IELTS", origin: "International" }
    expect sample.rita.send(Server.credentials.remove(sample.ielts, Seen.of(ielts))) fails e
      and e.message == "It can't be removed while it's accepted for English."
  })
}

test "a coach can't add, edit or remove a qualification" {
  play(() => {
    (sample, ann) = (Sample(), joined("ann"))
    exam = sample.qualification(sample.exam)
    free = Qualification { ..exam, name: "Free exam", fee: 0 }
    expect ann.send(Server.qualifications.add(free)) fails e and e.kind is :forbidden
    expect ann.send(Server.qualifications.update(sample.exam, Edit.of(exam, free))) fails e
      and e.kind is :forbidden
    expect ann.send(Server.qualifications.remove(sample.exam, Seen.of(exam))) fails e
      and e.kind is :forbidden
  })
}
