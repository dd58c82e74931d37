// The list of a mission's instructions, and of just those that are outstanding.
import tasks
import server/scenarios { power_loss, start }
import ./helpers {
  amend, burn_and_reboot, change, Crew, found_mission, read_back, refusal, sign_up, with_server,
}

with scenarios

// Both have agreed to the first, Ann alone to the second, and Bo has got the third wrong.
fn Crew.post_three(self) -> (Text, Text, Text) {
  (a, b, c) = (@agreed("reboot Aurora"), @agreed("reboot Cygnus"), @posted("burn Aurora 1 m/s"))
  expect read_back(@bo, a, "reboot Aurora").text_at("status") == "agreed"
  expect read_back(@bo, c, "burn Aurora 2 m/s").text_at("status") == "differs"
  (a, b, c)
}

test "a director lists every instruction, and an operator their own, newest first" {
  with_server(() => {
    crew = found_mission()
    _ = read_back(crew.bo, crew.posted("burn Aurora"), "burn Aurora")
    _ = crew.posted("slew Aurora", ["ann"])
    _ = crew.posted("roll Aurora", ["bo"])

    path = "{crew.path}/instructions"
    everything = crew.dana.get(path)
    expect everything.int_at("instructions.size") == 3
    expect everything.json_at("instructions.2.recipients")
      == `[{"name":"ann","status":"waiting"},{"name":"bo","status":"agreed"}]`

    first = crew.bo.get("{path}?limit=1")
    expect first.json_at("instructions.0.clauses") == `["Aurora: roll"]`
    second = crew.bo.get("{path}?from={first.text_at("next")}")
    expect second.json_at("instructions.0.recipients") == `[{"name":"bo","status":"agreed"}]`
    expect second.int_at("instructions.size") == 1 and second.json_at("next") == "null"
  })
}

test "the outstanding list leaves out what's agreed, and has the same summaries" {
  with_server(() => {
    crew = found_mission()
    (_, b, c) = crew.post_three()
    for client in [crew.dana, crew.bo] {
      expect crew.outstanding(client) == [c, b]
      (kept, whole) = (crew.outstanding_page(client), client.get("{crew.path}/instructions"))
      for at in 0..2 {
        expect kept.json_at("instructions.{at}") == whole.json_at("instructions.{at}")
      }
    }

    own = crew.outstanding_page(crew.bo)
    expect own.json_at("instructions.0.recipients") == `[{"name":"bo","status":"differs"}]`
    expect own.json_at("instructions.1.recipients") == `[{"name":"bo","status":"waiting"}]`

    // If the second were in Ann's list, she would know that Bo hasn't agreed to it.
    expect crew.outstanding(crew.ann) == [c]
  })
}

test "`outstanding` is true, false or left out" {
  with_server(() => {
    crew = found_mission()
    (a, b, c) = crew.post_three()
    path = "{crew.path}/instructions"
    expect crew.paths_on(crew.dana.get(path)) == [c, b, a]
    for client in [crew.dana, crew.ann] {
      expect client.get("{path}?outstanding=false").body == client.get(path).body
    }

    for rest in [
      "=maybe", "", "=", "=1", "=0", "=on", "=off", "=yes", "=TRUE", "=False", "=true+", "=null",
      "=%FF", "=true&outstanding=maybe", "=maybe&outstanding=true",
    ] {
      expect refusal(crew.dana.get("{path}?outstanding{rest}")) == "400 bad_request"
    }

    expect crew.dana.get("/missions?outstanding=maybe").status() == 200
    expect crew.outstanding_page(sign_up("cy")).status() == 404
  })
}

test "a cancellation or a failed readback makes an instruction outstanding again" {
  with_server(() => {
    crew = found_mission()
    (a, b, c) = crew.post_three()
    for client in [crew.ann, crew.bo] {
      _ = read_back(client, b, "reboot Cygnus")
      _ = read_back(client, c, "burn Aurora 1 m/s")
    }

    expect crew.outstanding_lists() == [[], [], []]
    expect change(crew.dana, a, `{"cancel":[1]}`).status() == 200
    expect crew.outstanding_lists() == [[a], [a], [a]]
    everyone = [crew.dana, crew.ann, crew.bo]
    pages = everyone.map(client => crew.outstanding_page(client))
    expect pages.all(page => page.json_at("instructions.0.is_cancelled") == "true")

    power_loss()
    start([])
    expect everyone.map(client => crew.outstanding_page(client).body)
      == pages.map(page => page.body)
    for client in [crew.ann, crew.bo] { _ = read_back(client, a, "scrub reboot Aurora") }
    expect crew.outstanding_lists() == [[], [], []]

    _ = read_back(crew.ann, c, "burn Aurora")
    expect crew.outstanding_lists() == [[c], [c], []]
    for client in [crew.dana, crew.ann] {
      expect crew.outstanding_page(client).text_at("instructions.0.recipients.0.status")
        == "incomplete"
    }
  })
}

test "outstanding pages are full, and `next` works after its page is agreed" {
  with_server(() => {
    crew = found_mission()
    paths = List.filled_by(120, _ => crew.posted("reboot Aurora", ["ann"]))
    for path in paths { _ = read_back(crew.ann, path, "reboot Aurora") }
    for number in [1, 2, 3, 60, 120] { _ = amend(crew.dana, paths[number - 1], 1, "reboot Cygnus") }

    readers = [crew.ann, crew.dana]
    firsts = readers.map(client => crew.outstanding_page(client, "&limit=2"))
    for at, client in readers {
      second = crew.page_after(client, firsts[at])
      third = crew.page_after(client, second)
      expect crew.paths_on(firsts[at]) == [paths[119], paths[59]]
      expect crew.paths_on(second) == [paths[2], paths[1]]
      expect crew.paths_on(third) == [paths[0]] and third.json_at("next") == "null"
      expect crew.outstanding_page(client, "&limit=5").json_at("next") == "null"
    }

    for path in crew.paths_on(firsts[0]) {
      expect read_back(crew.ann, path, "reboot Cygnus").text_at("status") == "agreed"
    }

    for at, client in readers {
      expect crew.paths_on(crew.page_after(client, firsts[at])) == [paths[2], paths[1]]
    }
  })
}

test "a dismissed recipient keeps an instruction outstanding" {
  with_server(() => {
    crew = found_mission()
    path = crew.posted("reboot Aurora", ["bo"])
    expect crew.dana.delete("{crew.path}/crew/bo").status() == 204
    expect crew.outstanding(crew.dana) == [path]
    expect crew.outstanding_page(crew.dana).json_at("instructions.0.recipients")
      == `[{"name":"bo","status":"waiting"}]`
    expect crew.outstanding_page(crew.bo).status() == 404
  })
}

test "the outstanding list follows the caller's mission and present role" {
  with_server(() => {
    crew = found_mission()
    (_, b, c) = crew.post_three()
    for_ann = crew.posted("roll Aurora", ["ann"])

    other = Crew {
      ..crew,
      path: "/missions/{crew.dana.post("/missions", `{"name":"Tropic"}`).text_at("id")}",
    }

    other.register_fleet()
    for name in ["ann", "bo"] {
      _ = crew.dana.put("{other.path}/crew/{name}", `{"role":"operator"}`)
    }

    elsewhere = other.posted("yaw Aurora", ["bo"])
    expect other.outstanding_lists() == [[elsewhere], [], [elsewhere]]
    expect crew.outstanding_lists() == [[for_ann, c, b], [for_ann, c], [c, b]]

    for name in ["ann", "bo"] {
      _ = crew.dana.put("{crew.path}/crew/{name}", `{"role":"director"}`)
    }

    _ = crew.dana.put("{crew.path}/crew/dana", `{"role":"operator"}`)
    expect crew.outstanding_lists() == [[], [for_ann, c, b], [for_ann, c, b]]

    // Someone who comes back still owes what they did.
    expect crew.ann.delete("{crew.path}/crew/bo").status() == 204
    _ = crew.ann.put("{crew.path}/crew/bo", `{"role":"operator"}`)
    expect crew.outstanding(crew.bo) == [c, b]
  })
}

test "an outstanding list that races the last readback and a change shows one moment" {
  with_server(() => {
    crew = found_mission()
    path = crew.agreed(burn_and_reboot)
    replies = simulate(only: [], () => tasks.map_index(3, i => match i {
      0 => read_back(crew.bo, path, burn_and_reboot)
      1 => change(crew.dana, path, `{"cancel":[1]}`)
      else => crew.outstanding_page(crew.dana)
    }))

    if crew.paths_on(replies[2]).is_empty() {
      expect replies[0].text_at("status") == "agreed"
    } else {
      expect replies[2].text_at("instructions.0.recipients.1.status") != "agreed"
    }

    expect crew.outstanding_lists() == [[path], [path], [path]]
  })
}

test "whatever fails, the outstanding lists agree with the board" {
  with_server(() => {
    crew = found_mission()
    path = crew.agreed(burn_and_reboot)
    _ = simulate(() => read_back(crew.bo, path, burn_and_reboot))
    owed = [path].filter(_ => crew.dana.get(path).text_at("recipients.1.status") != "agreed")
    expect crew.outstanding_lists() == [owed, [], owed]
  })
}
