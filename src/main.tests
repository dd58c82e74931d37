// These tests run the real server on a simulated network, disk and clock.
import json { Json }
import tasks
import server/access_test { Customer }
import server/private_rows { Private }
import server/request_search
import server/scenarios { Reply, anonymous }
import server/two_worlds
import server/verbs { Verbs }
import ./instruction { Draft, Instruction, Person }
import ./samples
import ./scenes/helpers {
  amend, change, Crew, found_mission, gather_crew, plan, read_back, sign_up, with_data_routes,
  with_server,
}

test "only a recipient reads back, and other operators don't see it" with scenarios {
  with_server(() => {
    crew = found_mission()
    path = crew.posted(plan)
    _ = read_back(crew.ann, path, "secretword")
    expect crew.ann.get(path).contains("secretword")
    expect not crew.bo.get(path).contains("secretword")
    expect crew.bo.get(path).int_at("recipients.size") == 1
    expect read_back(crew.dana, path, plan).status() == 403
    expect read_back(crew.bo, crew.posted(plan, ["ann"]), plan).status() == 404

    // Someone who is dismissed can't answer, but the director still sees that they didn't.
    expect crew.dana.delete("{crew.path}/crew/bo").status() == 204
    expect read_back(crew.bo, path, plan).status() == 404
    expect crew.dana.get(path).text_at("recipients.1.status") == "waiting"
  })
}

test "only its recipients see or answer an instruction, however many they are" with scenarios {
  with_server(() => {
    crew = found_mission()
    names: List<Text> = ["ann", "bob", "cat", "dov", "eli"]
    operators = [crew.ann] + names[1..].map(name => crew.enlist(name))

    // Each bit says whether one operator is a recipient, so this tries every choice of them.
    for bits in 1..32 {
      chosen = [0, 1, 2, 3, 4].filter(at => ((bits >> at) & 1) == 1)
      id = crew.send("reboot Aurora", chosen.map(at => names[at])).text_at("id")
      path = "{crew.path}/instructions/{id}"
      for at, operator in operators {
        statuses = [
          operator.get(path).status(),
          read_back(operator, path, "reboot Aurora").status(),
        ]
        expect statuses == if chosen.has(at) { [200, 201] } else { [404, 404] }
        expect operator.get("{crew.path}/instructions?limit=1").contains(id) == chosen.has(at)
      }

      expect read_back(crew.dana, path, "reboot Aurora").status() == 403
    }
  })
}

test "another operator can't tell that Ann has read back" with scenarios {
  has_bo_agreed = each(false, true)
  with_server(() => {
    crew = found_mission()
    path = crew.posted(plan)
    if has_bo_agreed { _ = read_back(crew.bo, path, plan) }
    list = "{crew.path}/instructions"
    pages: List<Text> = ["/missions", crew.path, list, "{list}?outstanding=true", path]
    before = pages.map(page => crew.bo.get(page).body)
    for text in ["burn Aurora", plan, "burn Aurora"] {
      expect read_back(crew.ann, path, text).status() == 201
      expect pages.map(page => crew.bo.get(page).body) == before
    }
  })
}

// The search tries each word of every reply in every input, and GET /vocabulary has too many for it
// to finish. That route reads no saved data.
pub fn serve_data_routes(has_unchecked_routes: Bool) -> u8 {
  code = accounts.read_join_code()
  with saved_state.Store = database.open(), settings.Given = settings.give(code) {
    http.serve("127.0.0.1", 8090, http.Config {}, sign_in, http.coded_errors, router => {
      add_data_routes(edit router)
      if has_unchecked_routes { add_unchecked_routes(edit router) }
    }, store: database.upkeep())
  }

  0
}

test "no request tells another operator or a stranger that Ann has read back" with scenarios {
  set_time_limit(5m)
  (text, has_bo_agreed) = (each(plan, "burn Aurora"), each(false, true))
  two_worlds.run(
    scenario => with_data_routes(scenario),
    worlds => {
      crew = found_mission()
      path = crew.posted(plan)
      if has_bo_agreed { _ = read_back(crew.bo, path, plan) }
      outsiders = [crew.bo, sign_up("cy")]

      // The search would otherwise make its logins out of a sign-up, and vary the join code in
      // them.
      expect anonymous().post("/login", "name=dana&password=dana+password", :form).status() == 200
      _ = worlds.secretly(owner: crew.ann, outsiders, () => read_back(crew.ann, path, text))
      worlds.also_get(["{crew.path}/instructions?outstanding=true"])
    },
  )
}

// `simulate` runs this with a crash, a power loss or a disk fault at each write and sync in turn.
test "whatever fails, what was accepted is kept, and a retry isn't counted twice" with scenarios {
  with_server(() => {
    crew = found_mission()
    (first, second) = (crew.posted(plan), crew.posted(plan))
    _ = read_back(crew.bo, second, plan)
    replies = simulate(() => tasks.map_index(3, i => keyed_write(crew, first, second, i)))

    if replies[0].end is :status(201) {
      expect crew.dana.get(first).text_at("recipients.0.status") == "agreed"
    }

    if replies[1].end is :status(200) {
      expect crew.dana.get(second).text_at("recipients.1.status") == "amended"
    }

    if replies[2].end is :status(201) {
      expect crew.dana.get("{crew.path}/instructions/{replies[2].text_at("id")}").status() == 200
    }

    expect tasks.map_index(3, i => keyed_write(crew, first, second, i).status()) == [201, 200, 201]
    expect crew.dana.get(first).int_at("recipients.0.readback.attempt") == 1
    expect crew.dana.get(second).int_at("clauses.0.revision") == 2
    expect crew.dana.get("{crew.path}/instructions").int_at("instructions.size") == 3
  })
}

fn keyed_write(crew: Crew, first: Str, second: Str, i: Int) -> Reply {
  dana = crew.dana.with_header("idempotency-key", "key-{i}")
  match i {
    0 => read_back(crew.ann.with_header("idempotency-key", "key-0"), first, plan)
    1 => amend(dana, second, 1, "burn Aurora 3 m/s")
    else => Crew { ..crew, dana }.send(plan)
  }
}

test "a retry shows nothing to someone who has since been dismissed or demoted" with scenarios {
  is_dismissed = each(true, false)
  with_server(() => {
    crew = found_mission()
    path = crew.posted(plan)
    seat = "{crew.path}/crew/ann"
    expect crew.dana.put(seat, `{"role":"director"}`).status() == 200
    (speaker, amender) =
      (crew.ann.with_header("idempotency-key", "a"), crew.ann.with_header("idempotency-key", "b"))
    expect read_back(speaker, path, plan).text_at("status") == "agreed"
    board = amend(amender, path, 1, "roll Aurora").body

    // While she keeps her role, a retry gets the first reply.
    expect crew.dana.put(seat, `{"role":"director"}`).status() == 200
    expect amend(amender, path, 1, "roll Aurora").body == board

    if is_dismissed {
      expect crew.dana.delete(seat).status() == 204
    } else {
      expect crew.dana.put(seat, `{"role":"operator"}`).status() == 200
    }

    for retry in [read_back(speaker, path, plan), amend(amender, path, 1, "roll Aurora")] {
      expect retry.status() == 409 and retry.text_at("error") == "already_done"
    }

    expect crew.dana.get(path).int_at("clauses.0.revision") == 2
  })
}

// Saved data may have members who joined when any name was accepted. This route makes one.
fn join_unchecked(_: http.Anyone<http.NoLimit>, request: http.Request) -> http.Response {
  members.sign_up_by_name(request, database)
}

// It may also have clauses whose times no moment fits. This route posts one, by reading the text as
// a readback.
fn post_unchecked(
  caller: http.SignedIn<Text>,
  request: http.Request,
  mission: Str,
  new: Unchecked,
) -> http.Response {
  database.write(request, caller, (state, tx) => {
    dana = access.director_for(state, tx, mission).person()
    ann = tx.members.by_name("ann") else panic("Ann has joined")
    drafts = samples.statements(new.text).map(each => Draft(each, new.text, dana.name, tx.now))
    told = Instruction(dana, tx.now, [Person { id: ann.id, name: ann.name }], drafts)
    id = tx.new_id()
    state.instructions.insert((mission, id), Private(mission, told))
    http.text(201, id)
  })
}

data Unchecked is Json { text: Text }

fn add_unchecked_routes(edit router: http.Router<Text>) {
  router.with(members.slow, group => group.write("POST /unchecked-join", join_unchecked))
  router.write("POST /missions/:mission/unchecked", post_unchecked)
}

test "a role in one mission counts for nothing in another" with scenarios {
  with_server(() => {
    crew = found_mission()
    told = crew.posted(plan, ["bo"])
    own = "/missions/{crew.ann.post("/missions", `{"name":"Tropic"}`).text_at("id")}"
    expect crew.ann.put("{own}/crew/bo", `{"role":"director"}`).status() == 200

    expect crew.ann.put("{crew.path}/crew/bo", `{"role":"director"}`).status() == 403
    expect amend(crew.bo, told, 1, "roll Aurora").status() == 403
    expect crew.ann.get(told).status() == 404
    expect crew.ann.get(told.replace(crew.path, own)).status() == 404
    expect crew.dana.get(own).status() == 404
  })
}

fn set_up_customer(name: Str) -> Customer {
  crew = gather_crew(name)

  // A spacecraft can only be registered once, so an operator who is to try that has to be ready.
  cy = crew.enlist("{name}cy")
  crew.register_fleet()

  told = crew.posted("burn Aurora; slew Borealis", ["{name}ann", "{name}bo"])
  _ = read_back(crew.ann, told, "burn Aurora; {name}")
  _ = read_back(crew.bo, told, "slew Borealis; burn Aurora")
  _ = amend(crew.dana, told, 2, "roll Borealis")
  longer = crew.posted("yaw Aurora; spin Aurora; vent Aurora; cool Aurora", ["{name}ann"])
  _ = change(
    crew.dana,
    longer,
    `{"cancel":[1,2],"amend":[{"clause":3,"text":"vent Borealis"},{"clause":4,"text":"cool Borealis"}],"add":"heat Aurora"}`,
  )
  Crew { path, dana, ann, bo } = crew
  Customer {
    people: [dana, ann, cy],
    refused: [
      (ann, "PUT DELETE /missions/:mission/crew/*"),
      (cy, "POST /missions/:mission/spacecraft"),
      (ann, "POST /missions/:mission/instructions"),
      (ann, "PUT /missions/:mission/instructions/:id/clauses/:number"),
      (ann, "POST /missions/:mission/instructions/:id/changes"),
    ],
    leavers: [(bo, dana.new_request("DELETE", "{path}/crew/{name}bo", ""))],
  }
}

test "each route keeps missions apart" with scenarios {
  set_time_limit(5m)

  // Accounts belong to no mission, so a director may add any member to their own crew.
  access_test.run(with_server, set_up_customer, [
    :shared_input("PUT /missions/:mission/crew/:name", "name"),
  ])
}

test "no sequence of requests breaks a rule" (seed: request_search.Seed) with scenarios {
  request_search.run(with_server, seed, set_up_customer)
}
