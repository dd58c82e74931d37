// Amending one clause by PUT.
import tasks
import server/scenarios { wait }
import ./helpers {
  amend, amend_by_change, burn_and_reboot, found_mission, only_problem, plan, read_back, refusal,
  verdict, with_server,
}

with scenarios

test "amending a clause has everyone read that clause back again" {
  with_server(() => {
    crew = found_mission()
    path = crew.posted(plan)
    for client in [crew.ann, crew.bo] { _ = read_back(client, path, plan) }

    wait(10m)
    reply = amend(crew.dana, path, 1, "burn Aurora 3 m/s at T+1h")
    expect reply.text_at("clauses.0") == "Aurora: burn by 3 m/s at 2027-03-01T10:00:00Z"
    board = crew.dana.get(path)
    expect board.text_at("clauses.0.reads_as") == "Aurora: burn by 3 m/s at 2027-03-01T10:00:00Z"
    expect board.int_at("clauses.0.revision") == 2
    for at in 0..2 {
      expect board.text_at("recipients.{at}.status") == "amended"
      expect board.json_at("recipients.{at}.unconfirmed_clauses") == "[1]"
      expect board.json_at("recipients.{at}.readback.is_outdated") == "true"
    }

    expect read_back(crew.ann, path, "burn Aurora 3 m/s in 50 min").text_at("status") == "agreed"
    expect read_back(crew.bo, path, plan).text_at("status") == "differs"
  })
}

test "a director who is a recipient can amend their own order" {
  with_server(() => {
    crew = found_mission()
    expect crew.dana.put("{crew.path}/crew/ann", `{"role":"director"}`).status() == 200
    path = crew.posted("burn Aurora 1 m/s", ["ann"])
    expect amend(crew.ann, path, 1, "image Borealis").status() == 200
    expect verdict(read_back(crew.ann, path, "image Borealis")) == "agreed"
    page = crew.dana.get(path)
    expect page.text_at("author") == "dana" and page.text_at("clauses.0.author") == "ann"
    expect page.int_at("clauses.0.revision") == 2
  })
}

test "a readback isn't judged again after an amendment" {
  with_server(() => {
    crew = found_mission()
    path = crew.posted("burn Aurora 1 m/s", ["ann"])
    expect verdict(read_back(crew.ann, path, "burn Aurora 2 m/s")) == "differs, 1 speed"
    expect amend(crew.dana, path, 1, "burn Aurora 2 m/s").status() == 200
    page = crew.dana.get(path)
    expect page.text_at("recipients.0.status") == "differs"
    expect page.json_at("recipients.0.readback.is_outdated") == "true"
    expect page.text_at("recipients.0.readback.findings.0.expected") == "by 1 m/s"
    expect verdict(read_back(crew.ann, path, "burn Aurora 2 m/s")) == "agreed"
  })
}

test "an amendment that's refused changes nothing" {
  with_server(() => {
    crew = found_mission()
    path = crew.posted("burn Aurora; slew{" ".repeat(7_000)}Aurora")
    _ = read_back(crew.ann, path, "burn Aurora; slew Aurora")
    before = crew.dana.get(path).body

    expect amend(crew.ann, path, 1, "roll Aurora").status() == 403
    for number in [0, 3, Int.min_value()] {
      expect amend(crew.dana, path, number, "roll Aurora").status() == 404
    }

    expect amend(crew.dana, path, 1, "roll Aurora gently").text_at("error") == "unrecognized"
    expect amend(crew.dana, path, 1, "roll Aurora; yaw Aurora").text_at("error") == "not_one_clause"
    expect amend(crew.dana, path, 1, "rotate AU-1").text_at("error") == "repeated_clause"
    expect amend(crew.dana, path, 1, "roll{" ".repeat(1_000)}Aurora").status() == 409
    expect crew.dana.get(path).body == before
  })
}

test "an amendment that repeats a clause is told so one way by PUT, and another by a change" {
  with_server(() => {
    crew = found_mission()
    path = crew.posted(burn_and_reboot, ["ann"])
    for (number, text, other) in [(1, "restart Cygnus", 2), (2, "thrust Aurora 1 m/s", 1)] {
      by_put = amend(crew.dana, path, number, text)
      expect refusal(by_put) == "409 repeated_clause"
      expect by_put.text_at("message") == "Clause {other} already says that."

      by_change = amend_by_change(crew.dana, path, number, text)
      expect refusal(by_change) == "409 repeated_clause"
      expect by_change.text_at("message") == "Clauses 1 and 2 would say the same."
    }
  })
}

test "a refused amendment's problem has its clause in a change's reply, and not in a PUT's" {
  with_server(() => {
    crew = found_mission()
    path = crew.posted(burn_and_reboot, ["ann"])
    two = "roll Aurora; yaw Aurora"
    by_put = amend(crew.dana, path, 2, two)
    expect by_put.status() == 422
    expect by_put.body == `{"error":"not_one_clause","message":"An amendment is one clause."}`

    by_change = amend_by_change(crew.dana, path, 2, two)
    expect refusal(by_change) == "422 not_one_clause"
    expect by_change.text_at("message") == "An amendment is one clause."
    expect only_problem(by_change) == "not_one_clause: {two}"
    expect by_change.int_at("problems.0.clause") == 2

    vega_by_put = amend(crew.dana, path, 2, "Reboot Vega")
    expect only_problem(vega_by_put) == "unknown_word: Vega"
    expect not vega_by_put.json_at("problems.0").contains(`"clause":`)

    vega_by_change = amend_by_change(crew.dana, path, 2, "Reboot Vega")
    expect only_problem(vega_by_change) == "unknown_word: Vega"
    expect vega_by_change.int_at("problems.0.clause") == 2
  })
}

test "a readback that races an amendment doesn't confirm the new wording" {
  with_server(() => {
    crew = found_mission()
    path = crew.posted(plan)
    replies = simulate(only: [], () => tasks.map_index(2, i => {
      if i == 0 {
        read_back(crew.ann, path, plan)
      } else {
        amend(crew.dana, path, 1, "burn Aurora 3 m/s")
      }
    }))

    came_first = replies[0].text_at("status") == "agreed"
    expect crew.dana.get(path).text_at("recipients.0.status")
      == if came_first { "amended" } else { "differs" }
  })
}
