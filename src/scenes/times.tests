// The times in instructions and readbacks. src/times.tests has the rest of their wording.
import json
import server/scenarios { move_clock, power_loss, start, wait }
import ./helpers {
  amend, amend_by_change, change, found_mission, only_problem, read_back, set_clock, silence,
  verdict, with_data_routes, with_server,
}

with scenarios

test "a relative time that's repeated later is a later time" {
  with_server(() => {
    crew = found_mission()
    path = crew.posted("reboot Aurora in 30 min")
    wait(5m)
    late = read_back(crew.ann, path, "reboot Aurora in 30 min")
    expect late.text_at("readback.findings.0.heard") == "at 2027-03-01T09:35:00Z"
    for when in ["in 25 min", "at T+30 min", "at 09:30"] {
      expect read_back(crew.ann, path, "reboot Aurora {when}").text_at("status") == "agreed"
    }
  })
}

test "a mistyped time after at or by is shown how to write a time" {
  with_server(() => {
    set_clock("2027-03-02T00:50:00Z")
    crew = found_mission()
    path = crew.posted("transmit on Aurora at 09:00")
    for (words, reason) in [
      ("at 9:00", "bad_time"),
      ("by 9:00", "bad_time"),
      ("at 24:00", "bad_time"),
      ("at 23:50?", "bad_time"),
      ("at 2027-02-30T10:00Z", "bad_time"),
      ("At 2,5 GHz", "bad_number"),
    ] {
      refused = crew.send("transmit on Aurora {words}")
      expect refused.status() == 422 and refused.text_at("problems.0.reason") == reason
      heard = read_back(crew.ann, path, "transmit on Aurora {words}")
      expect heard.text_at("readback.findings.0.kind") == "unrecognized"
      expect heard.text_at("readback.findings.0.about") == reason
    }
  })
}

test "a director can't post a time that has passed, unless it's a start" {
  with_server(() => {
    crew = found_mission()
    set_clock("2027-03-01T09:00:40Z")
    last_year = crew.send("burn Aurora 1 m/s at 2026-03-01T14:00Z")
    expect only_problem(last_year) == "time_has_passed: at 2026-03-01T14:00Z"
    expect last_year.text_at("problems.0.advice").contains("Check its date")
    expect only_problem(crew.send("reboot Cygnus by 08:59 today"))
      == "time_has_passed: by 08:59 today"
    expect only_problem(crew.send("do not transmit on Aurora until 08:00 today"))
      == "time_has_passed: until 08:00 today"
    expect crew.send("Reboot Cygnus at 09:00 today").status() == 201
    expect crew.send("do not transmit on Aurora from 08:00 today until 10:00 today").status() == 201
  })
}

test "a time that has passed stops only the amendment that gives it" {
  with_server(() => {
    crew = found_mission()
    path = crew.posted("burn Aurora 1 m/s at T+5 min; reboot Cygnus", ["ann"])
    move_clock(1h)
    expect read_back(crew.ann, path, "reboot Cygnus; burn Aurora 1 m/s at 09:05").text_at("status")
      == "agreed"
    expect only_problem(amend(crew.dana, path, 1, "burn Aurora 2 m/s at T+5 min"))
      == "time_has_passed: at T+5 min"
    expect crew.dana.get(path).text_at("recipients.0.status") == "agreed"
    expect amend(crew.dana, path, 2, "reboot Borealis").status() == 200
  })
}

test "a director can't post, amend or add a clause whose times no moment fits" {
  with_server(() => {
    set_clock("2027-03-02T00:50:00Z")
    crew = found_mission()
    path = crew.agreed("reboot Cygnus")
    for window in [
      "after 23:00 before 03:00",
      "from 23:00 until 03:00",
      "after 23:00 before 00:30",
      "not before 23:00 until 22:00",
      "from 23:00 by 22:00",
      "after 23:00 before 23:00",
      "at 23:00 before 22:00",
      "at 22:00 after 22:00",
      "after T+60 min before T+30 min",
    ] {
      text = "{silence} {window}"
      for reply in [
        crew.send(text),
        amend(crew.dana, path, 1, text),
        amend_by_change(crew.dana, path, 1, text),
        change(crew.dana, path, json.object().put("add", text).finish()),
      ] {
        expect reply.status() == 422 and reply.int_at("problems.size") == 1
        expect reply.text_at("problems.0.reason") == "ends_before_start"
        expect reply.text_at("problems.0.advice").starts_with("No moment fits")
      }
    }

    expect crew.standing_of_ann(path) == "agreed []"
  })
}

test "a clause with several faults gets the first refusal that applies" {
  with_server(() => {
    set_clock("2027-03-02T00:50:00Z")
    crew = found_mission()
    for (times, expected) in [
      ("After 23:00 today before 00:30 today", "time_has_passed: before 00:30 today"),
      ("After 23:00 today before 00:30", "day_needed: before 00:30"),
      ("After 23:00 before 00:30", "ends_before_start: before 00:30"),
      ("At 00:30", "time_has_passed: At 00:30"),
      ("At 23:00", "unsuited_quantity: 5 kW"),
      ("From T+1:30", "bad_number: From T+1:30"),
      ("in 1:30", "bad_number: in 1:30"),
      ("9:00", "bad_number: 9:00"),
    ] {
      expect only_problem(crew.send("burn Aurora 5 kW {times}", ["ann"])) == expected
    }
  })
}

test "a window that has a moment is accepted, and differs if it's read back swapped" {
  with_server(() => {
    set_clock("2027-03-02T00:50:00Z")
    crew = found_mission()
    for window in [
      "after 23:00 today before 03:00 tomorrow",
      "not before 23:00 by 23:00",
      "at 22:00 from 22:00 until 23:00",
    ] {
      expect crew.send("{silence} {window}").status() == 201
    }

    path = crew.posted("{silence} after 22:00 before 23:00")
    expect verdict(read_back(crew.ann, path, "{silence} after 23:00 before 22:00"))
      == "differs, 1 time, 1 time"
  })
}

test "a saved clause whose times no moment fits can be read back, amended or cancelled" {
  is_amended = each(false, true)
  with_data_routes(has_unchecked_routes: true, () => {
    crew = found_mission()
    empty = "{silence} after 23:00 before 03:00"
    text = "{empty}; reboot Borealis"
    id = crew.dana.post("{crew.path}/unchecked", json.object().put("text", text).finish()).body
    path = "{crew.path}/instructions/{id}"
    power_loss()
    start([])

    expect verdict(read_back(crew.ann, path, text)) == "agreed"
    expect amend(crew.dana, path, 2, "image Cygnus").status() == 200
    if is_amended {
      expect amend(crew.dana, path, 1, silence).status() == 200
      expect verdict(read_back(crew.ann, path, "{silence}; image Cygnus")) == "agreed"
    } else {
      expect change(crew.dana, path, `{"cancel":[1]}`).status() == 200
      expect verdict(read_back(crew.ann, path, "cancel {empty}; image Cygnus")) == "agreed"
    }
  })
}
