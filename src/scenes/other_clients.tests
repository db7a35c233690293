import calls { Edit, Seen }
import server/scenarios { TestClient, wait }
import ../account { signed_in }
import ../bookings
import ../client { Profile, TimeAway }
import ../clients
import ../handover
import ../holdings { ListedHolding }
import ../main { play }
import ../people { invited }
import ../plans { Goal }
import ../support/by_call { add_surgery, everything_about, first_leg, result_of, surgery }
import ../support/days { date }
import ../times_away
import ./places { Midway }

type Change =
  | add
  | update
  | remove
  | hold
  | drop
  | choose
  | book
  | cancel
  | result
  | hand_over
  | away
  | back

// Yusuf is in just the same position as Amal, so whatever is done to her could be done to him.
test "changing one client leaves the same coach's other client alone" with scenarios {
  change = each(Change.all)
  play(() => {
    scene = Midway()
    (id, amal) = (scene.amal, Profile { name: "Amal", budget: 400 })
    yusuf = scene.ann.send(Server.clients.add(Profile { ..amal, name: "Yusuf" }))
    scene.ann.send(Server.plans.choose(yusuf, scene.labourer))
    scene.ann.send(Server.bookings.book(yusuf, scene.english, date(2, 22)))
    for client in [id, yusuf] {
      scene.ann.send(Server.holdings.add(client, scene.care))
      add_surgery(scene.ann, client)
    }

    wait(24h * 20)  // until English's last day
    ann = signed_in("ann")
    before = everything_about(ann, yusuf)
    reply = match change {
      :add => ann.post_call(Server.clients.add(amal))
      :update =>
        ann.post_call(Server.clients.update(id, Edit.of(amal, Profile { ..amal, budget: 9 })))
      :remove => ann.post_call(Server.clients.remove(id, Seen.of(amal)))
      :hold => ann.post_call(Server.holdings.add(id, scene.safety))
      :drop => ann.post_call(Server.holdings.remove(id, scene.care))
      :choose => ann.post_call(Server.plans.choose(id, scene.carer))
      :book => ann.post_call(Server.bookings.book(id, scene.safety, date(3, 29)))
      :cancel => ann.post_call(Server.bookings.cancel(id, scene.english, date(2, 22)))
      :result =>
        ann.post_call(Server.bookings.record_result(id, result_of(first_leg(ann, id)), true))
      :hand_over => ann.post_call(Server.handover.hand_over(id, invited("bo").1))
      :away => ann.post_call(Server.times_away.add(id, date(3, 29), date(3, 30), ""))
      :back => ann.post_call(Server.times_away.remove(id, surgery))
    }

    expect reply.status() == 200
    expect everything_about(ann, yusuf) == before and before.1.map(it => it.name) == ["Care"]
  })
}
