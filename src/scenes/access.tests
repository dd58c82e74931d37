// Who may see and do what. The three searches at the end find a new route by themselves.
import server/access_test { Customer }
import server/request_search
import server/scenarios { anonymous }
import server/two_worlds
import ./helpers {
  amend, change, Crew, found_mission, gather_crew, plan, read_back, sign_up, with_data_routes,
  with_server,
}

with scenarios

fn set_up_customer(name: Str) -> Customer {
  crew = gather_crew(name)

  // A spacecraft can only be registered once, so an operator who is to try that has to be ready.
  cy = crew.enlist("{name}cy")
  crew.register_fleet()

  told = crew.posted("burn Aurora; slew Borealis", ["{name}ann", "{name}bo"])
  _ = read_back(crew.ann, told, "burn Aurora; {name}")
  _ = read_back(crew.bo, told, "slew Borealis; burn Aurora")
  _ = amend(crew.dana, told, 2, "roll Borealis")
  longer = crew.posted("yaw Aurora; spin Aurora; vent Aurora; cool Aurora", ["{name}ann"])
  _ = change(
    crew.dana,
    longer,
    `{"cancel":[1,2],"amend":[{"clause":3,"text":"vent Borealis"},{"clause":4,"text":"cool Borealis"}],"add":"heat Aurora"}`,
  )
  Crew { path, dana, ann, bo } = crew
  Customer {
    people: [dana, ann, cy],
    refused: [
      (ann, "PUT DELETE /missions/:mission/crew/*"),
      (cy, "POST /missions/:mission/spacecraft"),
      (ann, "POST /missions/:mission/instructions"),
      (ann, "PUT /missions/:mission/instructions/:id/clauses/:number"),
      (ann, "POST /missions/:mission/instructions/:id/changes"),
    ],
    leavers: [(bo, dana.new_request("DELETE", "{path}/crew/{name}bo", ""))],
  }
}

test "only a recipient reads back, and other operators don't see it" {
  with_server(() => {
    crew = found_mission()
    path = crew.posted(plan)
    _ = read_back(crew.ann, path, "secretword")
    expect crew.ann.get(path).contains("secretword")
    expect not crew.bo.get(path).contains("secretword")
    expect crew.bo.get(path).int_at("recipients.size") == 1
    expect read_back(crew.dana, path, plan).status() == 403
    expect read_back(crew.bo, crew.posted(plan, ["ann"]), plan).status() == 404

    // Someone who is dismissed can't answer, but the director still sees that they didn't.
    expect crew.dana.delete("{crew.path}/crew/bo").status() == 204
    expect read_back(crew.bo, path, plan).status() == 404
    expect crew.dana.get(path).text_at("recipients.1.status") == "waiting"
  })
}

test "only its recipients see or answer an instruction, however many they are" {
  with_server(() => {
    crew = found_mission()
    names: List<Text> = ["ann", "bob", "cat", "dov", "eli"]
    operators = [crew.ann] + names[1..].map(name => crew.enlist(name))

    // Each bit says whether one operator is a recipient, so this tries every choice of them.
    for bits in 1..32 {
      chosen = [0, 1, 2, 3, 4].filter(at => ((bits >> at) & 1) == 1)
      id = crew.send("reboot Aurora", chosen.map(at => names[at])).text_at("id")
      path = "{crew.path}/instructions/{id}"
      for at, operator in operators {
        statuses = [
          operator.get(path).status(),
          read_back(operator, path, "reboot Aurora").status(),
        ]
        expect statuses == if chosen.has(at) { [200, 201] } else { [404, 404] }
        expect operator.get("{crew.path}/instructions?limit=1").contains(id) == chosen.has(at)
      }

      expect read_back(crew.dana, path, "reboot Aurora").status() == 403
    }
  })
}

test "a role in one mission counts for nothing in another" {
  with_server(() => {
    crew = found_mission()
    told = crew.posted(plan, ["bo"])
    own = "/missions/{crew.ann.post("/missions", `{"name":"Tropic"}`).text_at("id")}"
    expect crew.ann.put("{own}/crew/bo", `{"role":"director"}`).status() == 200

    expect crew.ann.put("{crew.path}/crew/bo", `{"role":"director"}`).status() == 403
    expect amend(crew.bo, told, 1, "roll Aurora").status() == 403
    expect crew.ann.get(told).status() == 404
    expect crew.ann.get(told.replace(crew.path, own)).status() == 404
    expect crew.dana.get(own).status() == 404
  })
}

test "another operator can't tell that Ann has read back" {
  has_bo_agreed = each(false, true)
  with_server(() => {
    crew = found_mission()
    path = crew.posted(plan)
    if has_bo_agreed { _ = read_back(crew.bo, path, plan) }
    list = "{crew.path}/instructions"
    pages: List<Text> = ["/missions", crew.path, list, "{list}?outstanding=true", path]
    before = pages.map(page => crew.bo.get(page).body)
    for text in ["burn Aurora", plan, "burn Aurora"] {
      expect read_back(crew.ann, path, text).status() == 201
      expect pages.map(page => crew.bo.get(page).body) == before
    }
  })
}

test "no request tells another operator or a stranger that Ann has read back" {
  set_time_limit(5m)
  (text, has_bo_agreed) = (each(plan, "burn Aurora"), each(false, true))
  two_worlds.run(
    scenario => with_data_routes(scenario),
    worlds => {
      crew = found_mission()
      path = crew.posted(plan)
      if has_bo_agreed { _ = read_back(crew.bo, path, plan) }
      outsiders = [crew.bo, sign_up("cy")]

      // The search would otherwise make its logins out of a sign-up, and vary the join code in
      // them.
      expect anonymous().post("/login", "name=dana&password=dana+password", :form).status() == 200
      _ = worlds.secretly(owner: crew.ann, outsiders, () => read_back(crew.ann, path, text))
      worlds.also_get(["{crew.path}/instructions?outstanding=true"])
    },
  )
}

test "each route keeps missions apart" {
  set_time_limit(5m)

  // Accounts belong to no mission, so a director may add any member to their own crew.
  access_test.run(with_server, set_up_customer, [
    :shared_input("PUT /missions/:mission/crew/:name", "name"),
  ])
}

test "no sequence of requests breaks a rule" (seed: request_search.Seed) {
  request_search.run(with_server, seed, set_up_customer)
}
