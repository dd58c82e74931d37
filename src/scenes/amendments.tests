// Amending one clause by PUT.
import tasks
import server/scenarios { wait }
import ./helpers { amend, found_mission, plan, read_back, with_server }

with scenarios

test "amending a clause has everyone read that clause back again" {
  with_server(() => {
    crew = found_mission()
    path = crew.posted(plan)
    for client in [crew.ann, crew.bo] { _ = read_back(client, path, plan) }

    wait(10m)
    reply = amend(crew.dana, path, 1, "burn Aurora 3 m/s at T+1h")
    expect reply.text_at("clauses.0") == "Aurora: burn by 3 m/s at 2027-03-01T10:00:00Z"
    board = crew.dana.get(path)
    expect board.text_at("clauses.0.reads_as") == "Aurora: burn by 3 m/s at 2027-03-01T10:00:00Z"
    expect board.int_at("clauses.0.revision") == 2
    for at in 0..2 {
      expect board.text_at("recipients.{at}.status") == "amended"
      expect board.json_at("recipients.{at}.unconfirmed_clauses") == "[1]"
      expect board.json_at("recipients.{at}.readback.is_outdated") == "true"
    }

    expect read_back(crew.ann, path, "burn Aurora 3 m/s in 50 min").text_at("status") == "agreed"
    expect read_back(crew.bo, path, plan).text_at("status") == "differs"
  })
}

test "an amendment that's refused changes nothing" {
  with_server(() => {
    crew = found_mission()
    path = crew.posted("burn Aurora; slew{" ".repeat(7_000)}Aurora")
    _ = read_back(crew.ann, path, "burn Aurora; slew Aurora")
    before = crew.dana.get(path).body

    expect amend(crew.ann, path, 1, "roll Aurora").status() == 403
    for number in [0, 3, Int.min_value()] {
      expect amend(crew.dana, path, number, "roll Aurora").status() == 404
    }

    expect amend(crew.dana, path, 1, "roll Aurora gently").text_at("error") == "unrecognized"
    expect amend(crew.dana, path, 1, "roll Aurora; yaw Aurora").text_at("error") == "not_one_clause"
    expect amend(crew.dana, path, 1, "rotate AU-1").text_at("error") == "repeated_clause"
    expect amend(crew.dana, path, 1, "roll{" ".repeat(1_000)}Aurora").status() == 409
    expect crew.dana.get(path).body == before
  })
}

test "a readback that races an amendment doesn't confirm the new wording" {
  with_server(() => {
    crew = found_mission()
    path = crew.posted(plan)
    replies = simulate(only: [], () => tasks.map_index(2, i => {
      if i == 0 {
        read_back(crew.ann, path, plan)
      } else {
        amend(crew.dana, path, 1, "burn Aurora 3 m/s")
      }
    }))

    came_first = replies[0].text_at("status") == "agreed"
    expect crew.dana.get(path).text_at("recipients.0.status")
      == if came_first { "amended" } else { "differs" }
  })
}
