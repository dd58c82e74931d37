// These tests run the real server on a simulated network, disk and clock.
import server/access_test { Customer }
import server/request_search
import server/scenarios { TestClient, anonymous, as_user, kill, start }

fn with_server(scenario: fn()) { scenarios.run(main, scenario) }

fn sign_up(name: Str) -> TestClient {
  as_user(name).with_login(anonymous().post("/join", "name={name}&password={name}+password", :form))
}

test "a member founds at most 100 missions, even across a crash" with scenarios {
  with_server(() => {
    dana = sign_up("dana")
    for _ in 0..100 {
      expect dana.post("/missions", `{"name":"Polar"}`).status() == 201
    }

    kill()
    start([])
    expect dana.post("/missions", `{"name":"Polar"}`).status() == 409
    expect sign_up("ann").post("/missions", `{"name":"Polar"}`).status() == 201
    expect anonymous().post("/missions", `{"name":"Polar"}`).status() == 401
  })
}

fn set_up_customer(name: Str) -> Customer { Customer { people: [sign_up(name)] } }

test "each route keeps missions apart" with scenarios {
  set_time_limit(5m)
  access_test.run(with_server, set_up_customer)
}

test "no sequence of requests breaks a rule" (seed: request_search.Seed) with scenarios {
  request_search.run(with_server, seed, set_up_customer)
}
