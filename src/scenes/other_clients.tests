import calls { Edit, Seen }
import server/scenarios { wait }
import ../account { signed_in }
import ../bookings
import ../client { Profile }
import ../clients
import ../handover
import ../holdings
import ../main { play }
import ../people { invited }
import ../plans
import ../support/by_call { add_surgery, everything_about, first_leg, result_of, surgery }
import ../support/days { day }
import ../support/set_ups { a_week_into_english }
import ../times_away

type Change =
  | add
  | update
  | remove
  | hold
  | drop
  | choose
  | book
  | cancel
  | result
  | hand_over
  | away
  | back

// Yusuf is in just the same position as Amal, so whatever is done to her could be done to him.
test "changing one client leaves the same coach's other client alone" with scenarios {
  change = each(Change.all)
  play(() => {
    office = a_week_into_english()
    (id, amal) = (office.amal, Profile { name: "Amal", budget: 400 })
    yusuf = office.ann.send(Server.clients.add(Profile { ..amal, name: "Yusuf" }))
    office.ann.send(Server.plans.choose(yusuf, office.id("Labourer")))
    office.ann.send(Server.bookings.book(yusuf, office.id("English"), day(-7)))
    for client in [id, yusuf] {
      office.ann.send(Server.holdings.add(client, office.id("Care")))
      add_surgery(office.ann, client)
    }

    wait(24h * 20)  // until English's last day
    ann = signed_in("ann")
    before = everything_about(ann, yusuf)
    reply = match change {
      :add => ann.post_call(Server.clients.add(amal))
      :update =>
        ann.post_call(Server.clients.update(id, Edit.of(amal, Profile { ..amal, budget: 9 })))
      :remove => ann.post_call(Server.clients.remove(id, Seen.of(amal)))
      :hold => ann.post_call(Server.holdings.add(id, office.id("Safety")))
      :drop => ann.post_call(Server.holdings.remove(id, office.id("Care")))
      :choose => ann.post_call(Server.plans.choose(id, office.id("Carer")))
      :book => ann.post_call(Server.bookings.book(id, office.id("Safety"), day(28)))
      :cancel => ann.post_call(Server.bookings.cancel(id, office.id("English"), day(-7)))
      :result =>
        ann.post_call(Server.bookings.record_result(id, result_of(first_leg(ann, id)), true))
      :hand_over => ann.post_call(Server.handover.hand_over(id, invited("bo").1))
      :away => ann.post_call(Server.times_away.add(id, day(28), day(29), ""))
      :back => ann.post_call(Server.times_away.remove(id, surgery))
    }

    expect reply.status() == 200
    expect everything_about(ann, yusuf) == before and before.1.map(it => it.name) == ["Care"]
  })
}
