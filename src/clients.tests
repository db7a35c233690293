import server/scenarios { anonymous, kill, start }
import ./account { joined, signed_in }
import ./bookings
import ./handover
import ./holdings
import ./main { play }
import ./people { invited, researcher }
import ./plans
import ./support/by_call { add_amal, add_surgery, aiming_for, amal, first_leg, result_of, surgery }
import ./support/sample { Sample }
import ./support/days { date }
import ./times_away

with scenarios

test "nobody but their coach can see or change a client, not even an admin" {
  play(() => {
    (sample, ann, (bo, bo_id)) = (Sample(), joined("ann"), invited("bo"))
    id = aiming_for(ann, sample.labourer)
    leg = first_leg(ann, id)
    add_surgery(ann, id)
    for other in [bo, sample.rita, signed_in("admin")] {
      replies = [
        other.post_call(Server.clients.profile(id)),
        other.post_call(Server.clients.update(id, Edit.of(amal, amal))),
        other.post_call(Server.clients.remove(id, Seen.of(amal))),
        other.post_call(Server.holdings.list(id)),
        other.post_call(Server.holdings.add(id, sample.ielts)),
        other.post_call(Server.holdings.remove(id, sample.ielts)),
        other.post_call(Server.times_away.list(id)),
        other.post_call(Server.times_away.add(id, date(3, 1), date(3, 2), "")),
        other.post_call(Server.times_away.remove(id, surgery)),
        other.post_call(Server.plans.goal(id)),
        other.post_call(Server.plans.prospects(id)),
        other.post_call(Server.plans.choose(id, sample.electrician)),
        other.post_call(Server.bookings.book(id, leg.id, date(3, 8))),
        other.post_call(Server.bookings.cancel(id, leg.id, date(3, 8))),
        other.post_call(Server.bookings.record_result(id, result_of(leg), true)),
        other.post_call(Server.handover.hand_over(id, bo_id)),
      ]
      expect replies.all(reply => reply.contains("That isn't one of your clients."))
    }

    expect anonymous().send(Server.clients.profile(id)) fails e and e.kind is :signed_out
    kill()
    start([])
    expect ann.send(Server.clients.profile(id)) == amal
  })
}

test "a researcher can't take on a client" {
  play(() => {
    expect add_amal(researcher()) fails e and e.message == "Only a coach can take on a client."
  })
}

test "a screen that's out of date can't overwrite or delete a client" {
  play(() => {
    ann = joined("ann")
    id = add_amal(ann)
    _ = ann.send(Server.clients.update(id, Edit.of(amal, Profile { ..amal, budget: 900 })))
    noting = Edit.of(amal, Profile { ..amal, notes: "Prefers evenings" })
    expect ann.send(Server.clients.update(id, noting)) fails e and e.code == "changed_elsewhere"
    expect ann.send(Server.clients.remove(id, Seen.of(amal))) fails e
      and e.code == "changed_elsewhere"
  })
}
