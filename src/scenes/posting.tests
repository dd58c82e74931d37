// Posting an instruction, and looking up the wording for it.
import server/scenarios { anonymous }
import ./helpers { Crew, found_mission, sign_up, with_server }

with scenarios

test "an instruction is shown in standard words, to its recipients alone" {
  with_server(() => {
    crew = found_mission()
    path =
      crew.posted("AU-1: thrust 2.5 m/s in 30 min. Never transmit on Borealis.", ["ANN", "ann"])
    shown = crew.ann.get(path)
    expect shown.text_at("clauses.0.text") == "AU-1: thrust 2.5 m/s in 30 min"
    expect shown.text_at("clauses.0.reads_as") == "Aurora: burn by 2.5 m/s at 2027-03-01T09:30:00Z"
    expect shown.text_at("clauses.1.reads_as") == "Borealis: do not transmit"
    expect crew.bo.get(path).status() == 404
    expect Crew { ..crew, dana: crew.ann }.send("burn Aurora", ["bo"]).status() == 403
  })
}

test "an instruction that isn't wholly understood is refused" {
  with_server(() => {
    crew = found_mission()
    refused = crew.send("burn Aurora; slew Borealis roughly 5 deg")
    expect refused.status() == 422
    expect refused.json_at("problems.0.at") == `{"words":"roughly","start":27,"end":34}`
    expect crew.send("").text_at("problems.0.reason") == "no_clauses"
    expect crew.send("burn Aurora at 08:00").text_at("problems.0.reason") == "time_has_passed"
  })
}

test "an instruction goes to other members of the crew" {
  with_server(() => {
    crew = found_mission()
    _ = sign_up("cy")
    for name in ["cy", "nobody"] {
      expect crew.send("burn Aurora", ["ann", name]).text_at("error") == "not_on_crew"
    }

    expect crew.send("burn Aurora", ["dana"]).text_at("error") == "own_instruction"
    expect crew.send("burn Aurora", []).status() == 400
  })
}

test "anyone can look up the wording" {
  with_server(() => {
    glossary = anonymous().get("/vocabulary")
    expect glossary.json_at("actions.0.phrases") == `["burn","thrust","fire thrusters"]`
    expect glossary.json_at("actions.0.takes") == `["duration","speed","mass","percentage"]`
    expect glossary.json_at("cancellations") == `["cancel","scrub"]`
    expect glossary.text_at("units.0.symbols.0") == "ms"
  })
}
