// A director's changes, which cancel, amend and add clauses in one step.
import json
import tasks
import server/scenarios { move_clock, power_loss, start, wait }
import ./helpers {
  amend, burn_and_reboot, change, found_mission, only_problem, read_back, refusal, standing,
  verdict, with_server,
}

with scenarios

const replan = `{"cancel":[1],"amend":[{"clause":2,"text":"roll Cygnus"}],"add":"yaw Bee"}`
const planned = `["Aurora: burn by 1 m/s","Cygnus: reboot"]`
const replanned = `["cancel Aurora: burn by 1 m/s","Cygnus: roll","Borealis: yaw"]`

// Cancelling

test "a cancelled clause keeps its words, and everyone has to read it back" {
  with_server(() => {
    crew = found_mission()
    path = crew.agreed(burn_and_reboot)
    before = crew.dana.get(path)
    wait(10m)
    reply = change(crew.dana, path, `{"cancel":[1]}`)
    expect reply.status() == 200 and reply.json_at("is_cancelled") == "false"
    expect reply.json_at("clauses") == `["cancel Aurora: burn by 1 m/s","Cygnus: reboot"]`

    for client in [crew.dana, crew.ann] {
      page = client.get(path)
      expect page.text_at("clauses.0.reads_as") == "cancel Aurora: burn by 1 m/s"
      expect page.int_at("clauses.0.revision") == 2 and page.json_at("is_cancelled") == "false"
      expect page.text_at("clauses.0.cancelled_by") == "dana"
      expect page.text_at("clauses.0.cancelled_at").starts_with("2027-03-01T09:10")
      for kept in ["0.number", "0.text", "0.author", "0.written_at", "1"] {
        expect page.json_at("clauses.{kept}") == before.json_at("clauses.{kept}")
      }

      expect standing(page, "recipients.0.") == "amended [1]"
      expect page.json_at("recipients.0.readback.is_outdated") == "true"
      expect client.get("{crew.path}/instructions").json_at("instructions.0.clauses")
        == reply.json_at("clauses")
    }

    expect verdict(read_back(crew.ann, path, "Aurora, scrub burn 100 cm/s")) == "agreed"
    gap = read_back(crew.bo, path, "reboot Cygnus")
    expect verdict(gap) == "incomplete, 1 clause"
    expect gap.text_at("readback.findings.0.expected") == "cancel Aurora: burn by 1 m/s"
    expect verdict(read_back(crew.bo, path, "reboot Cygnus; burn Aurora 1 m/s, cancel")) == "agreed"
  })
}

test "a readback has to say just which clauses are cancelled" {
  with_server(() => {
    crew = found_mission()
    path = crew.agreed(burn_and_reboot)
    expect change(crew.dana, path, `{"cancel":[1]}`).status() == 200
    expect verdict(read_back(crew.ann, path, "Aurora, scrub burn 100 cm/s")) == "agreed"

    stale = read_back(crew.ann, path, burn_and_reboot)
    expect stale.text_at("status") == "differs"
    expect stale.json_at("readback.findings")
      == `[{"kind":"different","clause":1,"about":"cancellation","expected":"cancel burn","heard":"burn","at":{"words":"burn","start":0,"end":4}}]`
    expect verdict(read_back(crew.ann, path, "do not burn Aurora 1 m/s; reboot Cygnus"))
      == "differs, 1 cancellation, 1 prohibition"
    expect verdict(read_back(crew.ann, path, "cancel burn Aurora 1 m/s; cancel reboot Cygnus"))
      == "differs, 2 cancellation"
    expect verdict(read_back(crew.ann, path, "cancel burn Aurora; reboot Cygnus"))
      == "incomplete, 1 speed"
    for text in [
      "do not cancel burn Aurora 1 m/s; reboot Cygnus",
      "cancel scrub burn Aurora 1 m/s; reboot Cygnus",
      "cancel burn Aurora 1 m/s; reboot Cygnus; cancel",
    ] {
      expect read_back(crew.ann, path, text).text_at("status") == "unrecognized"
    }
  })
}

test "a cancelled clause can't be changed again, or said by another" {
  with_server(() => {
    crew = found_mission()
    path = crew.agreed(burn_and_reboot)
    expect change(crew.dana, path, `{"cancel":[1]}`).status() == 200
    before = crew.dana.get(path).body

    expect refusal(change(crew.dana, path, `{"cancel":[2,1]}`)) == "409 already_cancelled"
    expect refusal(change(crew.dana, path, `{"cancel":[1,3]}`)) == "404 not_found"
    expect refusal(change(crew.dana, path, `{"amend":[{"clause":1,"text":"roll Vega"}]}`))
      == "409 already_cancelled"
    expect refusal(amend(crew.dana, path, 1, "roll Vega")) == "409 already_cancelled"
    expect refusal(amend(crew.dana, path, 2, "burn Aurora 100 cm/s")) == "409 repeated_clause"
    expect amend(crew.dana, path, 2, "cancel reboot Cygnus").text_at("problems.0.reason")
      == "cancel_in_text"
    expect crew.dana.get(path).body == before

    expect change(crew.dana, path, `{"cancel":[2]}`).json_at("is_cancelled") == "true"
    expect crew.ann.get(path).json_at("is_cancelled") == "true"
  })
}

// Amending and adding

test "one change may swap two clauses" {
  with_server(() => {
    crew = found_mission()
    path = crew.agreed(burn_and_reboot)
    reply = change(
      crew.dana,
      path,
      `{"amend":[{"clause":1,"text":"reboot Cygnus"},{"clause":2,"text":"burn Aurora 1 m/s"}]}`,
    )

    expect reply.status() == 200
    expect reply.json_at("clauses") == `["Cygnus: reboot","Aurora: burn by 1 m/s"]`
    expect crew.standing_of_ann(path) == "amended [1,2]"
  })
}

test "added clauses are numbered on, and outdate earlier readbacks" {
  with_server(() => {
    crew = found_mission()
    path = crew.agreed(burn_and_reboot)
    expect change(crew.dana, path, `{"add":"roll Bee. yaw Bee"}`).status() == 200
    page = crew.dana.get(path)
    expect [2, 3].map(at => page.text_at("clauses.{at}.text")) == ["roll Bee", "yaw Bee"]
    expect standing(page, "recipients.0.") == "amended [3,4]"
    expect page.json_at("recipients.0.readback.is_outdated") == "true"
    expect standing(page, "recipients.1.") == "waiting [1,2,3,4]"
  })
}

test "one change cancels, amends and adds, and a later one calls the rest off" {
  with_server(() => {
    crew = found_mission()
    path = crew.agreed(
      "burn Aurora 1 m/s at T+30 min; do not transmit on Aurora for 10 min; reboot Cygnus"
    )
    move_clock(10m)
    reply = change(
      crew.dana,
      path,
      `{"cancel":[3],"amend":[{"clause":1,"text":"burn Aurora 1 m/s at T+40 min"}],"add":"image Borealis in 5 min"}`,
    )

    expect reply.status() == 200 and crew.standing_of_ann(path) == "amended [1,3,4]"
    page = crew.dana.get(path)
    expect [0, 1, 2, 3].map(at => page.int_at("clauses.{at}.revision")) == [2, 1, 2, 1]
    expect page.text_at("clauses.3.text") == "image Borealis in 5 min"
    half = "burn Aurora 1 m/s at 09:40; cancel reboot Cygnus"
    expect standing(read_back(crew.ann, path, half)) == "incomplete [1,3,4]"
    expect standing(read_back(crew.ann, path, "{half}; image Bee at 09:15")) == "agreed []"

    move_clock(50m)
    late = change(crew.dana, path, `{"cancel":[1],"add":"reboot Borealis at T+5 min"}`)
    expect only_problem(late) == "time_has_passed: at T+5 min"
      and crew.standing_of_ann(path) == "agreed []"
    all_off = change(crew.dana, path, `{"cancel":[1,2,4]}`)
    expect all_off.status() == 200 and all_off.json_at("is_cancelled") == "true"
    expect refusal(change(crew.dana, path, `{"add":"reboot Borealis"}`)) == "409 already_cancelled"
    expect refusal(amend(crew.dana, path, 1, "reboot Borealis")) == "409 already_cancelled"

    text = "cancel burn Aurora 1 m/s at 09:40; cancel transmit on Aurora for 600 s; cancel image Bee at 09:15"
    expect verdict(read_back(crew.ann, path, text)) == "differs, 2 prohibition"
    mended = text.replace("cancel transmit", "cancel do not transmit")
    expect verdict(read_back(crew.ann, path, mended)) == "incomplete, 3 clause"
    expect verdict(read_back(crew.ann, path, "{mended}; cancel reboot Cygnus")) == "agreed"
  })
}

// Refusals and limits

test "a change that's refused changes nothing" {
  with_server(() => {
    crew = found_mission()
    path = crew.agreed(burn_and_reboot)
    before = crew.dana.get(path).body
    for (body, expected) in [
      (`{}`, "400 bad_request"),
      (`{"cancel":[]}`, "400 bad_request"),
      (`{"cancel":[1,1]}`, "400 bad_request"),
      (`{"cancel":[3,3]}`, "400 bad_request"),
      (`{"cancel":[],"amend":[]}`, "400 bad_request"),
      (`{"cancel":[1],"amend":[{"clause":1,"text":"roll Aurora"}]}`, "400 bad_request"),
      (`{"amend":[{"clause":1,"text":"roll Aurora"},{"clause":1,"text":"?"}]}`, "400 bad_request"),
      (`{"amend":[{"clause":1,"text":"?"},{"clause":3,"text":"roll Aurora"}]}`, "404 not_found"),
      (`{"cancel":[1],"amend":[{"clause":2,"text":"reboot Vega"}]}`, "422 unrecognized"),
      (`{"cancel":[1],"amend":[{"clause":2,"text":"roll Bee; yaw Bee"}]}`, "422 not_one_clause"),
      (`{"cancel":[1],"amend":[{"clause":2,"text":"thrust Aurora 1 m/s"}]}`, "409 repeated_clause"),
      (
        `{"amend":[{"clause":1,"text":"roll Bee"},{"clause":2,"text":"roll Borealis"}]}`,
        "409 repeated_clause",
      ),
      (`{"add":null}`, "400 bad_request"),
      (`{"cancel":[3],"add":"reboot Borealis"}`, "404 not_found"),
      (`{"cancel":[1],"add":""}`, "422 unrecognized"),
      (`{"add":"roll Bee; roll Borealis"}`, "422 unrecognized"),
      (`{"amend":[{"clause":2,"text":"roll Bee; yaw Bee"}],"add":"?"}`, "422 unrecognized"),
      (`{"add":"reboot Cygnus; reboot Vega"}`, "422 unrecognized"),
      (`{"cancel":[1],"add":"burn Aurora 100 cm/s"}`, "409 repeated_clause"),
      (`{"amend":[{"clause":2,"text":"roll Bee"}],"add":"roll Bee"}`, "409 repeated_clause"),
      (`{"cancel":[1,0]}`, "404 not_found"),
      (`{"cancel":[-9223372036854775808]}`, "404 not_found"),
    ] {
      expect refusal(change(crew.dana, path, body)) == expected
    }

    scrub = change(crew.dana, path, `{"add":"scrub reboot Borealis"}`)
    expect scrub.status() == 422 and scrub.text_at("problems.0.reason") == "cancel_in_text"
    expect not scrub.json_at("problems.0").contains(`"clause":`)
    expect crew.send("scrub reboot Borealis").text_at("problems.0.reason") == "cancel_in_text"
    expect refusal(change(crew.ann, path, `{"cancel":[1]}`)) == "403 not_a_director"
    expect crew.dana.get(path).body == before and crew.standing_of_ann(path) == "agreed []"
  })
}

test "each problem in a change says which text it's in" {
  with_server(() => {
    crew = found_mission()
    path = crew.agreed(burn_and_reboot)
    vega = change(crew.dana, path, `{"cancel":[1],"amend":[{"clause":2,"text":"reboot Vega"}]}`)
    expect vega.int_at("problems.size") == 1 and vega.int_at("problems.0.clause") == 2
    expect vega.json_at("problems.0.at") == `{"words":"Vega","start":7,"end":11}`

    two = change(crew.dana, path, `{"amend":[{"clause":2,"text":"roll Bee; yaw Bee"}]}`)
    expect two.int_at("problems.0.clause") == 2
    expect two.text_at("problems.0.reason") == "not_one_clause"

    both = change(
      crew.dana,
      path,
      `{"amend":[{"clause":2,"text":"scrub roll Bee"},{"clause":1,"text":"roll Bee at 08:00"}]}`,
    )

    expect [0, 1].map(at => both.int_at("problems.{at}.clause")) == [2, 1]
    expect [0, 1].map(at => both.text_at("problems.{at}.reason"))
      == ["cancel_in_text", "time_has_passed"]
  })
}

test "cancelled clauses count towards the 50, and can all be read back at once" {
  with_server(() => {
    crew = found_mission()
    numbers = List.filled_by(50, at => at + 1)
    slews = numbers.map(number => "slew Aurora by {number} deg")
    path = crew.posted(slews[..49].join("; "))
    expect change(crew.dana, path, json.object().put("add", slews[49]).finish()).status() == 200
    before = crew.dana.get(path).body
    expect refusal(change(crew.dana, path, `{"cancel":[1],"add":"reboot Cygnus"}`))
      == "409 conflict"
    expect refusal(change(crew.dana, path, `{"add":"slew Aurora 1 deg"}`)) == "409 repeated_clause"
    expect crew.dana.get(path).body == before

    expect change(crew.dana, path, json.object().put("cancel", numbers).finish()).status() == 200
    expect verdict(read_back(crew.ann, path, slews.map(slew => "cancel {slew}").join("; ")))
      == "agreed"
  })
}

test "cancelled clauses count towards the 8,000 bytes, at their text's size" {
  with_server(() => {
    crew = found_mission()
    path = crew.posted("burn Aurora; slew{" ".repeat(7_971)}Aurora")
    expect refusal(change(crew.dana, path, `{"cancel":[2],"add":"roll  Bee"}`)) == "409 conflict"
    expect change(crew.dana, path, `{"add":"roll Bee"}`).status() == 200
    expect change(crew.dana, path, `{"cancel":[1,2,3]}`).status() == 200
  })
}

// Retries, crashes and races

test "a retried change gets its first reply, and outlasts a crash" {
  with_server(() => {
    crew = found_mission()
    path = crew.posted("reboot Cygnus")
    (dana, body) =
      (crew.dana.with_header("idempotency-key", "a"), `{"cancel":[1],"add":"reboot Borealis"}`)
    first = change(dana, path, body)
    expect first.status() == 200 and first.json_at("is_cancelled") == "false"
    retry = change(dana, path, body)
    expect retry.status() == 200 and retry.body == first.body

    power_loss()
    start([])
    expect crew.listed_clauses() == `["cancel Cygnus: reboot","Borealis: reboot"]`
  })
}

test "whatever fails, a change is made whole or not at all, and only once" {
  with_server(() => {
    crew = found_mission()
    path = crew.agreed(burn_and_reboot)
    dana = crew.dana.with_header("idempotency-key", "a")
    reply = simulate(() => change(dana, path, replan))

    found = (crew.listed_clauses(), crew.standing_of_ann(path))
    expect found == (replanned, "amended [1,2,3]")
      or (found == (planned, "agreed []") and reply.end is not :status(200))
    expect change(dana, path, replan).json_at("clauses") == replanned
    expect crew.dana.get(path).int_at("clauses.1.revision") == 2
  })
}

test "nobody who races a change sees or agrees to part of it" {
  with_server(() => {
    crew = found_mission()
    path = crew.posted(burn_and_reboot)
    replies = simulate(only: [], () => tasks.map_index(5, i => match i {
      0 | 1 => change(crew.dana, path, replan)
      2 => read_back(crew.ann, path, burn_and_reboot)
      3 => read_back(crew.bo, path, "cancel burn Aurora 1 m/s; reboot Cygnus")
      else => crew.ann.get("{crew.path}/instructions")
    }))

    expect [replies[0].status(), replies[1].status()].sorted() == [200, 409]
    expect replies[3].text_at("status") == "differs"
    seen = replies[4].json_at("instructions.0.clauses")
    expect seen == planned or seen == replanned
    came_first = replies[2].text_at("status") == "agreed"
    expect crew.standing_of_ann(path)
      == if came_first { "amended [1,2,3]" } else { "differs [1,2,3]" }
    expect crew.listed_clauses() == replanned
  })
}
