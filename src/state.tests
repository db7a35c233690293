// These tests break each rule on purpose. The mutations never do, so nothing else would notice if a
// rule were weakened or removed.

fn qualification(prerequisites: List<Text>, equivalents: List<Text> = []) -> Qualification {
  Qualification {
    name: "Any",
    fee: 0,
    length: catalogue.Length { count: 1 },
    prerequisites,
    equivalents,
  }
}

fn client_of(coach_id: Str, budget: catalogue.Amount = 0) -> Private<Client> {
  Private(coach_id, Client { profile: client.Profile { name: "Amal", budget } })
}

fn sample_state() -> State {
  var sample = State {}
  sample.credentials.put("ielts", Credential { name: "IELTS", origin: "International" })
  sample.qualifications.put("english", qualification([], ["ielts"]))
  sample.qualifications.put("wiring", qualification(["english"]))
  sample.occupations.put("electrician", Occupation { name: "Any", requirements: ["wiring"] })
  sample.clients.put("amal", client_of("ann"))
  sample.clients.put("yusuf", client_of("ann"))
  sample
}

// Returns whether the rules let this user make this edit.
fn is_allowed(user_id: Str, role: Role, make_edit: fn(edit State)) -> Bool {
  before = sample_state()
  var after = copy before, tx = saved_state.fake_tx(user_id, Moment.epoch(), role.rank())
  make_edit(edit after)
  saved_state.run_rules(before, after, edit tx)
  tx.broken_rule is none
}

test "only an admin can set someone else's name" {
  expect is_allowed("ann", :coach, current => current.names.put("ann", "Ann"))
  expect not is_allowed("bo", each(:coach, :researcher), current => current.names.put("ann", "Ann"))
  expect is_allowed("bo", :admin, current => current.names.put("ann", "Ann"))
}

test "a coach can't change the catalogue" {
  role = each(Role.coach, Role.researcher, Role.admin)
  credential = Credential { name: "Diploma", origin: "Syria" }
  expect is_allowed("bo", role, current => current.credentials.put("new", credential))
    == (role != :coach)
  expect is_allowed("bo", role, current => current.qualifications.put("wiring", qualification([])))
    == (role != :coach)
  expect is_allowed("bo", role, current => current.occupations.remove("electrician"))
    == (role != :coach)
}

test "no qualification is its own prerequisite" {
  circular = qualification([each("english", "wiring")])
  expect not is_allowed(
    "rita",
    :researcher,
    current => current.qualifications.put("english", circular),
  )
}

test "a qualification can accept one that needs it, but not itself" {
  id = each("english", "wiring")
  accepting = qualification([], [id])
  expect is_allowed(
    "rita",
    :researcher,
    current => current.qualifications.put("english", accepting),
  ) == (id == "wiring")
}

test "nothing in the catalogue refers to an entry that's gone" {
  expect not is_allowed("rita", :researcher, current => current.credentials.remove("ielts"))
  expect not is_allowed("rita", :researcher, current => current.qualifications.remove("english"))
  expect not is_allowed("rita", :researcher, current => current.qualifications.remove("wiring"))
  expect not is_allowed("rita", :researcher, current => {
    current.qualifications.put("safety", qualification([], ["gone"]))
  })
}

test "only their coach can add, change or delete a client" {
  user_id = each("ann", "bo")
  is_ann = user_id == "ann"
  expect is_allowed(user_id, :admin, current => current.clients.put("new", client_of("ann")))
    == is_ann
  expect is_allowed(user_id, :admin, current => current.clients.put("amal", client_of("ann", 5)))
    == is_ann
  expect is_allowed(user_id, :admin, current => current.clients.put("amal", client_of("bo")))
    == is_ann
  expect is_allowed(user_id, :admin, current => current.clients.remove("amal")) == is_ann
}

test "changing one client leaves the others alone, even the same coach's" {
  expect not is_allowed("ann", :coach, current => {
    current.clients.put("amal", client_of("ann", 5))
    match each("edit", "hand over", "delete", "add") {
      "edit" => current.clients.put("yusuf", client_of("ann", 5))
      "hand over" => current.clients.put("yusuf", client_of("bo"))
      "delete" => current.clients.remove("yusuf")
      else => current.clients.put("new", client_of("ann"))
    }
  })
}

test "changing the catalogue leaves every client alone, even an admin's own" {
  expect not is_allowed("ann", :admin, current => {
    current.occupations.remove("electrician")
    current.clients.put("amal", client_of("ann", 5))
  })
}

// ## Moves

// Cy is an admin, and Ann has Amal and Yusuf. Each slip spoils Cy's move of them to Bo.
type Slip =
  | by_coach
  | still_enabled
  | to_self
  | in_other_name
  | unrecorded
  | to_another
  | edited
  | deleted
  | others_client
  | history_erased

test "a move has to be an admin's, from a disabled account, and change only who the coach is" {
  slip = each(Slip.all.map(it => some(it)) + [none])
  role = if slip == :by_coach { Role.coach } else { Role.admin }
  var tx = saved_state.fake_tx("cy", Moment.epoch(), role.rank())
  ann = members.add_account(edit tx, "ann@example.com", members.no_password(), database).id
  if slip != :still_enabled {
    members.disable(edit tx, ann, members.allowed_by_app(), database)
  }

  to_id = if slip == :to_self { "cy" } else { "bo" }
  admin_id = if slip == :in_other_name { "di" } else { "cy" }
  move = Move { from_id: ann, to_id, admin_id, at: tx.now }
  var before = State {}
  before.moves.put(0, move)
  before.clients.put("omar", client_of("di"))
  for id in ["amal", "yusuf"] { before.clients.put(id, client_of(ann)) }

  var after = copy before
  if slip != :unrecorded { after.moves.put(1, move) }
  for id in ["amal", "yusuf"] { after.clients.put(id, client_of(to_id)) }
  match slip {
    some(:to_another) => after.clients.put("amal", client_of("cy"))
    some(:edited) => after.clients.put("amal", client_of(to_id, 5))
    some(:deleted) => after.clients.remove("amal")
    some(:others_client) => after.clients.put("omar", client_of(to_id))
    some(:history_erased) => after.moves.remove(0)
    else => {}
  }

  saved_state.run_rules(before, after, edit tx)
  expect (tx.broken_rule is none) == (slip is none)
}
