// How a readback is judged, and what it confirms or takes back.
import json
import tasks
import server/scenarios { power_loss, start }
import ./helpers {
  amend, burn_and_reboot, change, Crew, found_mission, plan, read_back, standing, verdict,
  with_server,
}

with scenarios

// Ann agrees to the burn and the reboot, and Dana then amends the reboot to "image Cygnus".
fn Crew.amended_for_ann(self) -> Text {
  path = @posted(burn_and_reboot, ["ann"])
  expect read_back(@ann, path, burn_and_reboot).text_at("status") == "agreed"
  expect amend(@dana, path, 2, "image Cygnus").status() == 200
  path
}

test "the director sees who agreed, who left something out, and where a version differs" {
  with_server(() => {
    crew = found_mission()
    path = crew.posted(plan)
    expect crew.dana.get(path).json_at("recipients.0")
      == `{"name":"ann","status":"waiting","unconfirmed_clauses":[1,2]}`

    expect read_back(
      crew.ann,
      path,
      "No broadcast on Borealis for 600 s. At T+5h thrust AU-1 9 km/h.",
    ).text_at("status") == "agreed"
    expect read_back(crew.bo, path, "burn Aurora at 14:00; never transmit Borealis for 10 min")
        .status()
      == 201
    var board = crew.dana.get(path)
    expect board.text_at("recipients.0.status") == "agreed"
    expect board.json_at("recipients.0.readback.passed") == "true"
    expect board.text_at("recipients.1.status") == "incomplete"
    expect board.json_at("recipients.1.readback.findings")
      == `[{"kind":"missing","clause":1,"about":"speed","expected":"by 2.5 m/s"}]`

    _ = read_back(crew.bo, path, plan.replace("10 min", "10 s"))
    board = crew.dana.get(path)
    expect board.text_at("recipients.1.status") == "differs"
    expect board.int_at("recipients.1.readback.attempt") == 2
    expect board.json_at("recipients.1.readback.findings")
      == `[{"kind":"different","clause":2,"about":"duration","expected":"for 10 min","heard":"for 10 s","at":{"words":"for 10 s","start":55,"end":63}}]`

    _ = read_back(crew.bo, path, "{plan} maybe")
    board = crew.dana.get(path)
    expect board.text_at("recipients.1.status") == "unrecognized"
    expect board.json_at("recipients.1.readback.passed") == "false"
    expect board.text_at("recipients.1.readback.findings.0.at.words") == "maybe"
  })
}

test "a clause in the part of a readback that wasn't read isn't called missing" {
  with_server(() => {
    crew = found_mission()
    numbers = List.filled_by(26, at => at + 1)
    slews = numbers.map(number => "slew Aurora by {number} deg")
    path = crew.posted(slews.join("; "))
    lines = numbers.map(number => "{number}. {slews[number - 1]}")
    cut_short = read_back(crew.ann, path, lines.join("\n"))
    expect standing(cut_short) == "unrecognized {json.encode(numbers)}"
    expect not crew.dana.get(path).json_at("recipients.0.readback.findings").contains(`"missing"`)

    // Each line's number has a finding too.
    expect cut_short.int_at("readback.findings.size") == 27
    expect cut_short.text_at("readback.findings.26.about") == "too_many_clauses"
    expect cut_short.text_at("readback.findings.26.advice").contains("rest of the text wasn't read")

    expect verdict(read_back(crew.ann, path, slews[..25].join("\n"))) == "incomplete, 26 clause"
  })
}

test "readbacks that arrive together are all counted" {
  with_server(() => {
    crew = found_mission()
    path = crew.posted(plan)
    _ = simulate(
      only: [],
      () => tasks.map([crew.ann, crew.bo], client => read_back(client, path, plan)),
    )
    for at in 0..2 {
      expect crew.dana.get(path).text_at("recipients.{at}.status") == "agreed"
    }
  })
}

// Repeats and courtesies

test "sending a right readback twice keeps the agreement, and a wrong one costs it" {
  with_server(() => {
    crew = found_mission()
    path = crew.posted("burn Aurora 1 m/s; reboot Cygnus", ["ann"])
    expect read_back(crew.ann, path, "burn Aurora 1 m/s; reboot Cygnus").text_at("status")
      == "agreed"
    expect amend(crew.dana, path, 1, "burn Aurora 2 m/s").status() == 200
    for attempt in [2, 3] {
      reply = read_back(crew.ann, path, "burn Aurora 2 m/s")
      expect reply.text_at("status") == "agreed" and reply.int_at("readback.attempt") == attempt
      expect reply.json_at("readback.passed") == "true"
        and reply.json_at("readback.findings") == "[]"
    }

    slip = read_back(crew.ann, path, "burn Aurora")
    expect slip.text_at("status") == "incomplete" and slip.json_at("unconfirmed_clauses") == "[1,2]"
    expect slip.json_at("readback.findings")
      == `[{"kind":"missing","clause":1,"about":"speed","expected":"by 2 m/s"},{"kind":"missing","clause":2,"about":"clause","expected":"Cygnus: reboot"}]`
  })
}

test "copies of a readback that arrive together all pass" {
  with_server(() => {
    crew = found_mission()
    path = crew.posted(plan)
    _ = read_back(crew.ann, path, plan)
    _ = amend(crew.dana, path, 1, "roll Aurora")
    replies =
      simulate(only: [], () => tasks.map_index(3, _ => read_back(crew.ann, path, "roll Aurora")))
    expect replies.all(reply => reply.text_at("status") == "agreed")
    expect crew.dana.get(path).int_at("recipients.0.readback.attempt") == 4
  })
}

test "a roger from someone who has agreed is refused, and costs them nothing" {
  with_server(() => {
    crew = found_mission()
    path = crew.posted("reboot Cygnus", ["ann"])
    early = read_back(crew.ann, path, "roger")
    expect early.status() == 201 and standing(early) == "unrecognized [1]"
    passing = read_back(crew.ann, path, "reboot Cygnus")
    expect standing(passing) == "agreed []" and passing.int_at("readback.attempt") == 2

    for text in ["Roger", "", " \n", "Roger, wilco. Copy;"] {
      refused = read_back(crew.ann, path, text)
      expect refused.status() == 422 and refused.int_at("problems.size") == 1
      expect refused.text_at("problems.0.reason") == "no_clauses"
      expect crew.dana.get(path).json_at("recipients.0") == passing.body
      expect crew.outstanding_lists() == [[], [], []]
    }

    slip = read_back(crew.ann, path, "Roger, prograde")
    expect slip.status() == 201 and standing(slip) == "unrecognized [1]"
    expect slip.int_at("readback.attempt") == 3
  })
}

test "a roger that races a passing readback never undoes it" {
  with_server(() => {
    crew = found_mission()
    path = crew.posted("reboot Cygnus")
    replies = simulate(
      only: [],
      () => tasks.map(["roger", "reboot Cygnus", "wilco"], text => read_back(crew.ann, path, text)),
    )

    expect crew.standing_of_ann(path) == "agreed []"
    expect crew.dana.get(path).json_at("recipients.0") == replies[1].body
    expect replies[1].int_at("readback.attempt")
      == 3 - replies.count(reply => reply.status() == 422)
  })
}

// Slips after some clauses have been confirmed

test "dropping a confirmed clause's quantity makes that clause due again" {
  with_server(() => {
    crew = found_mission()
    path = crew.posted("burn Aurora 1 m/s; reboot Cygnus", ["ann"])
    expect read_back(crew.ann, path, "burn Aurora 1 m/s; reboot Cygnus").text_at("status")
      == "agreed"
    expect amend(crew.dana, path, 2, "reboot Borealis").status() == 200
    for text in ["burn Aurora; reboot Borealis", "reboot Borealis"] {
      reply = read_back(crew.ann, path, text)
      expect reply.text_at("status") == "incomplete"
      expect reply.json_at("unconfirmed_clauses") == "[1,2]"
    }
  })
}

test "a slip that can't be read makes every clause due, even after a crash" {
  with_server(() => {
    crew = found_mission()
    path = crew.amended_for_ann()
    slip = read_back(crew.ann, path, "burn Aurora 50 mph; image Cygnus")
    expect standing(slip) == "unrecognized [1,2]" and slip.int_at("readback.findings.size") == 1
    expect slip.text_at("readback.findings.0.about") == "bad_unit"

    power_loss()
    start([])
    expect crew.standing_of_ann(path) == "unrecognized [1,2]"
    expect verdict(read_back(crew.ann, path, "image Cygnus")) == "incomplete, 1 clause"
    expect crew.outstanding_lists() == [[path], [path], []]
    expect standing(read_back(crew.ann, path, "Burn Aurora 1 m/s; image Cygnus")) == "agreed []"
  })
}

test "a slip in the amended clause makes every clause due, but a gap or a roger doesn't" {
  with_server(() => {
    crew = found_mission()
    slip = read_back(crew.ann, crew.amended_for_ann(), "image Borealis")
    expect verdict(slip) == "differs, 2 spacecraft" and standing(slip) == "differs [1,2]"

    for (text, expected) in [
      ("burn Aurora 1 m/s", "incomplete [2]"),
      ("roger", "unrecognized [2]"),
      ("", "unrecognized [2]"),
    ] {
      path = crew.amended_for_ann()
      expect standing(read_back(crew.ann, path, text)) == expected
      expect standing(read_back(crew.ann, path, "image Cygnus")) == "agreed []"
    }
  })
}

test "saying a confirmed clause both rightly and wrongly makes every clause due" {
  with_server(() => {
    crew = found_mission()
    path = crew.posted(burn_and_reboot)
    expect change(crew.dana, path, `{"cancel":[1]}`).status() == 200
    expect verdict(read_back(crew.ann, path, "scrub burn Aurora 1 m/s; reboot Cygnus")) == "agreed"
    expect change(crew.dana, path, `{"add":"image Cygnus"}`).status() == 200
    slip = read_back(crew.ann, path, "scrub burn Aurora 1 m/s; burn Aurora 1 m/s; image Cygnus")
    expect standing(slip) == "differs [1,2,3]"
    expect standing(read_back(crew.ann, path, "Image Cygnus")) == "incomplete [1,2,3]"
  })
}

test "saying the amended clause twice makes every clause due" {
  with_server(() => {
    crew = found_mission()
    slip = read_back(crew.ann, crew.amended_for_ann(), "image Cygnus; image Cygnus")
    expect standing(slip) == "unrecognized [1,2]" and slip.int_at("readback.findings.size") == 1
    expect slip.text_at("readback.findings.0.about") == "repeated_clause"
  })
}

test "a slip that's set against another clause makes every clause due" {
  with_server(() => {
    crew = found_mission()
    path = crew.agreed("burn Aurora 1 m/s at 10:00; burn Cygnus 2 m/s at 11:00; reboot Cygnus")
    expect amend(crew.dana, path, 3, "image Cygnus").status() == 200
    expect standing(read_back(crew.ann, path, "burn Cygnus 1 m/s at 10:00; image Cygnus"))
      == "differs [1,2,3]"
    expect verdict(read_back(crew.ann, path, "Burn Cygnus 2 m/s at 11:00; image Cygnus"))
      == "incomplete, 1 clause"
  })
}
