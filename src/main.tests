// These tests run the real server on a simulated network, disk and clock.
import json
import tasks
import server/access_test { Customer }
import server/request_search
import server/scenarios { TestClient, anonymous, as_user, kill, start }

fn with_server(scenario: fn()) { scenarios.run(main, scenario) }

fn sign_up(name: Str) -> TestClient {
  as_user(name).with_login(anonymous().post("/join", "name={name}&password={name}+password", :form))
}

// A mission that Dana directs, with Ann and Bo as its operators.
data Crew { path: Text, dana: TestClient, ann: TestClient, bo: TestClient }

fn found_mission(prefix: Str = "") -> Crew {
  dana = sign_up("{prefix}dana")
  path = "/missions/{dana.post("/missions", json.object().put("name", "{prefix}Polar").finish()).text_at("id")}"
  crew = Crew { path, dana, ann: sign_up("{prefix}ann"), bo: sign_up("{prefix}bo") }
  for name in ["ann", "bo"] {
    expect dana.put("{path}/crew/{prefix}{name}", `{"role":"operator"}`).status() == 200
  }

  for spacecraft in [`{"name":"Aurora","aliases":["AU-1"]}`, `{"name":"Borealis"}`] {
    expect dana.post("{path}/spacecraft", spacecraft).status() == 201
  }

  crew
}

test "a director manages the crew, and only the crew sees the mission" with scenarios {
  with_server(() => {
    Crew { path, dana, ann, bo } = found_mission()
    expect ann.get("/missions").text_at("missions.0.role") == "operator"
    expect ann.get(path).json_at("crew.2") == `{"name":"dana","role":"director"}`
    expect ann.put("{path}/crew/ann", `{"role":"director"}`).status() == 403
    expect ann.delete("{path}/crew/bo").status() == 403
    expect dana.put("{path}/crew/nobody", `{"role":"operator"}`).status() == 404

    expect dana.delete("{path}/crew/bo").status() == 204
    expect dana.delete("{path}/crew/bo").status() == 404
    expect bo.get(path).status() == 404
    expect bo.get("/missions").int_at("missions.size") == 0
  })
}

test "a name stands for one spacecraft, and nothing else" with scenarios {
  with_server(() => {
    Crew { path, dana, ann, .. } = found_mission()
    expect dana.post("{path}/spacecraft", `{"name":"au-1"}`).status() == 409
    expect dana.post("{path}/spacecraft", `{"name":"Cirrus","aliases":["AURORA"]}`).status() == 409
    expect dana.post("{path}/spacecraft", `{"name":"Cirrus","aliases":["never"]}`).status() == 400
    expect ann.post("{path}/spacecraft", `{"name":"Cirrus"}`).status() == 403
    expect ann.get(path).json_at("spacecraft")
      == `[{"name":"Aurora","aliases":["AU-1"]},{"name":"Borealis","aliases":[]}]`
  })
}

test "anyone can look up the wording" with scenarios {
  with_server(() => {
    glossary = anonymous().get("/vocabulary")
    expect glossary.json_at("actions.0") == `["burn","thrust","fire thrusters"]`
    expect glossary.text_at("units.0.symbols.0") == "ms"
  })
}

test "when two directors step down at once, one has to stay" with scenarios {
  with_server(() => {
    Crew { path, dana, ann, .. } = found_mission()
    expect dana.put("{path}/crew/ann", `{"role":"director"}`).status() == 200
    statuses = simulate(only: [], () => tasks.map_index(2, i => {
      if i == 0 {
        dana.delete("{path}/crew/dana").status()
      } else {
        ann.put("{path}/crew/ann", `{"role":"operator"}`).status()
      }
    }))

    expect statuses == [204, 409] or statuses == [409, 200]
  })
}

test "a member founds at most 100 missions, even across a crash" with scenarios {
  with_server(() => {
    dana = sign_up("dana")
    for _ in 0..100 {
      expect dana.post("/missions", `{"name":"Polar"}`).status() == 201
    }

    kill()
    start([])
    expect dana.post("/missions", `{"name":"Polar"}`).status() == 409
    expect sign_up("ann").post("/missions", `{"name":"Polar"}`).status() == 201
    expect anonymous().post("/missions", `{"name":"Polar"}`).status() == 401
  })
}

fn set_up_customer(name: Str) -> Customer {
  Crew { path, dana, ann, bo } = found_mission(name)
  Customer {
    people: [dana, ann],
    refused: [
      (ann, "PUT DELETE /missions/:mission/crew/*"),
      (ann, "POST /missions/:mission/spacecraft"),
    ],
    leavers: [(bo, dana.new_request("DELETE", "{path}/crew/{name}bo", ""))],
  }
}

test "each route keeps missions apart" with scenarios {
  set_time_limit(5m)

  // Accounts belong to no mission, so a director may add any member to their own crew.
  access_test.run(with_server, set_up_customer, [
    :shared_input("PUT /missions/:mission/crew/:name", "name"),
  ])
}

test "no sequence of requests breaks a rule" (seed: request_search.Seed) with scenarios {
  request_search.run(with_server, seed, set_up_customer)
}
