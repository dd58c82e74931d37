// Missions, their crews and their spacecraft.
import json
import tasks
import server/scenarios { anonymous, kill, start }
import ./helpers { amend, Crew, found_mission, read_back, sign_up, with_server }

with scenarios

test "a member founds at most 100 missions, even across a crash" {
  with_server(() => {
    dana = sign_up("dana")
    for _ in 0..100 {
      expect dana.post("/missions", `{"name":"Polar"}`).status() == 201
    }

    kill()
    start([])
    expect dana.post("/missions", `{"name":"Polar"}`).status() == 409
    expect sign_up("ann").post("/missions", `{"name":"Polar"}`).status() == 201
    expect anonymous().post("/missions", `{"name":"Polar"}`).status() == 401
  })
}

test "a director manages the crew, and only the crew sees the mission" {
  with_server(() => {
    Crew { path, dana, ann, bo } = found_mission()
    expect ann.get("/missions").text_at("missions.0.role") == "operator"
    expect ann.get(path).json_at("crew.2") == `{"name":"dana","role":"director"}`
    expect ann.put("{path}/crew/ann", `{"role":"director"}`).status() == 403
    expect ann.delete("{path}/crew/bo").status() == 403
    expect dana.put("{path}/crew/nobody", `{"role":"operator"}`).status() == 404

    expect dana.delete("{path}/crew/bo").status() == 204
    expect dana.delete("{path}/crew/bo").status() == 404
    expect bo.get(path).status() == 404
    expect bo.get("/missions").int_at("missions.size") == 0
  })
}

test "when two directors step down at once, one has to stay" {
  with_server(() => {
    Crew { path, dana, ann, .. } = found_mission()
    expect dana.put("{path}/crew/ann", `{"role":"director"}`).status() == 200
    statuses = simulate(only: [], () => tasks.map_index(2, i => {
      if i == 0 {
        dana.delete("{path}/crew/dana").status()
      } else {
        ann.put("{path}/crew/ann", `{"role":"operator"}`).status()
      }
    }))

    expect statuses == [204, 409] or statuses == [409, 200]
  })
}

test "a name stands for one spacecraft, and nothing else" {
  with_server(() => {
    Crew { path, dana, ann, .. } = found_mission()
    expect dana.post("{path}/spacecraft", `{"name":"au-1"}`).status() == 409
    expect dana.post("{path}/spacecraft", `{"name":"Cirrus","aliases":["AURORA"]}`).status() == 409
    expect dana.post("{path}/spacecraft", `{"name":"Cirrus","aliases":["never"]}`).status() == 400
    expect ann.post("{path}/spacecraft", `{"name":"Cirrus"}`).status() == 403
    expect ann.get(path).json_at("spacecraft")
      == `[{"name":"Aurora","aliases":["AU-1"]},{"name":"Borealis","aliases":["BO-2","Bee"]},{"name":"Cygnus","aliases":[]}]`
  })
}

test "a second alias finds its spacecraft, and can't be taken" {
  with_server(() => {
    crew = found_mission()
    path = crew.posted("reboot Borealis", ["ann"])
    expect read_back(crew.ann, path, "reboot Bee").text_at("status") == "agreed"
    taken = crew.dana.post("{crew.path}/spacecraft", `{"name":"Bee"}`)
    expect taken.status() == 409 and taken.text_at("error") == "name_taken"
  })
}

test "each of ten aliases finds its spacecraft in any text, and can't be taken" {
  with_server(() => {
    crew = found_mission()
    aliases = List.filled_by(10, at => "Dr-{at}")
    crew.register([json.object().put("name", "Draco").put("aliases", aliases).finish()])
    for index, name in aliases + ["Draco"] {
      shouted = name.upper_ascii()
      path = crew.posted("reboot {shouted}")
      expect crew.dana.get(path).text_at("clauses.0.reads_as") == "Draco: reboot"
      expect amend(crew.dana, path, 1, "roll {name}").text_at("clauses.0") == "Draco: roll"
      expect read_back(crew.ann, path, "roll {name.lower_ascii()}").text_at("status") == "agreed"

      // The newcomer has it as its name, or as one of its ten aliases.
      var wanted = List.filled_by(11, at => "Lyra-{at}")
      wanted[10 - index] = shouted
      lyra = json.object().put("name", wanted[0]).put("aliases", wanted[1..]).finish()
      expect crew.dana.post("{crew.path}/spacecraft", lyra).text_at("error") == "name_taken"
    }
  })
}
