// The join code, and the names that may join.
import server/scenarios {
  Reply, anonymous, as_user, checkpoint, count_writes_containing, run_command, send_sigterm, start,
}
import ../main
import ./helpers {
  credentials, found_mission, join, join_code, log_in, plan, read_back, sign_up, with_data_routes,
  with_server,
}

with scenarios

fn is_bad_code(reply: Reply) -> Bool {
  reply.status() == 403 and reply.text_at("error") == "bad_code"
}

test "joining takes the join code, even to learn that a name is taken" {
  with_server(() => {
    _ = sign_up("ann")
    codes: List<Str?> = [none, "polar-night-shift-4", "POLAR-NIGHT-SHIFT-42"]
    for code in codes {
      refused = join("fay", code: code)
      expect is_bad_code(refused)
      expect log_in("fay").status() == 401
      taken = join("ann", code: code)
      expect is_bad_code(taken) and taken.body == refused.body
    }

    expect as_user("fay").with_login(join("fay")).get("/missions").status() == 200
    expect join("ann").status() == 409
  })
}

test "nothing but the whole join code gets anyone in" (guess: Text, size: u8) {
  with_server(() => {
    part = join_code.first_bytes(size % 21)
    for code in [guess, "{part}{guess}", "{guess}{join_code}", "{join_code}{guess}"] {
      if code != join_code { expect is_bad_code(join("fay", code: code)) }
    }

    expect log_in("fay").status() == 401
    expect join("fay").status() == 200
  })
}

test "a request without the code is refused for that, whatever else is wrong" {
  with_server(() => {
    odd = ["null", "true", "42", "[]", "\{}", "[\"{join_code}\"]", `"\u0000"`, `" "`]
    bodies = odd.map(code => "\{\"name\":\"fay\",\"password\":\"a long password\",\"code\":{code}}")
    for body in bodies + ["", "\{", "[]", "\{}", `{"name":"a@b.org","password":"x"}`] {
      expect is_bad_code(anonymous().post("/join", body))
    }

    expect is_bad_code(anonymous().post("/join", "name=fay&password=fay+password&code=", :form))
    expect is_bad_code(anonymous().post("/join?code={join_code}", credentials("fay")))
    expect log_in("fay").status() == 401
  })
}

test "with no join code set, nobody joins, and members still log in" {
  with_server(() => {
    expect join("fay").status() == 200
    start(["JOIN_CODE="])
    codes: List<Str?> = [join_code, "", none]
    for code in codes { expect is_bad_code(join("gus", code: code)) }
    expect log_in("fay").status() == 200
  })
}

test "the service doesn't start with a short join code" {
  scenarios.run(main.main, autostart: false, settings: ["JOIN_CODE=secret"], () => {
    refused = run_command("")
    expect refused.exit_code == 2
    expect refused.stderr.contains("JOIN_CODE: must have at least 16 bytes")
  })
}

test "a join code needs 16 bytes, however many characters it has" {
  code = each("x", "x".repeat(15), "x".repeat(16), "é".repeat(7), "é".repeat(8), " x ".repeat(99))
  scenarios.run(main.main, autostart: false, settings: ["JOIN_CODE={code}"], () => {
    if code.size < 16 {
      expect run_command("").exit_code == 2
    } else {
      start([])
      expect is_bad_code(join("fay"))
      expect join("fay", code: code).status() == 200
    }
  })
}

test "the join code is never saved, logged or shown" {
  scenarios.run(main.main, autostart: false, settings: ["JOIN_CODE={join_code}"], () => {
    since = checkpoint()
    start([])
    keyed = anonymous().with_header("idempotency-key", "a")
    replies = [
      keyed.post("/join", "name=fayette&password=fay+password&code={join_code}", :form),
      join("fayette"),
      join("gus@example.org"),
      join("gus", code: "{join_code}!"),
      anonymous().post("/join", "\{\"code\":\"{join_code}\""),
    ]

    expect replies.map(reply => reply.status()) == [200, 409, 400, 403, 403]
    send_sigterm()
    expect not replies.any(reply => reply.contains(join_code))
    expect since.places_reached(join_code) == [] and not since.output().contains(join_code)
    expect count_writes_containing(join_code) == 0

    // These show that the searches above can find a text.
    expect count_writes_containing("fayette") > 0 and since.places_reached("data") == [:log]
  })
}

test "an email address isn't accepted as a name" {
  with_server(() => {
    refused = join("fay@example.org")
    expect refused.status() == 400 and refused.text_at("error") == "bad_name"
  })
}

test "whoever can join can be added to a crew, instructed and dismissed" {
  set_time_limit(2m)
  with_server(() => {
    crew = found_mission()
    for mark in " !\"#$%&'()*+,-./:;<=>?@[\\]^_`\{|}~éßİ".chars {
      names: List<Text> = ["{mark}Fay", "Fay{mark}", "Fay{mark}example.org", "a/b{mark}example.org"]
      for name in names {
        joined = join(name)
        if joined.status() != 200 {
          expect joined.text_at("error") == "bad_name"
          continue
        }

        member = as_user("member").with_login(joined)
        seat = "{crew.path}/crew/{name.percent_encode()}"
        expect crew.dana.put(seat, `{"role":"operator"}`).status() == 200
        expect read_back(member, crew.posted(plan, [name]), plan).text_at("status") == "agreed"
        expect crew.dana.delete(seat).status() == 204
        expect member.get(crew.path).status() == 404
      }
    }
  })
}

test "a founder who is named by an email address can be dismissed" {
  with_data_routes(has_unchecked_routes: true, () => {
    joined = anonymous().post("/unchecked-join", credentials("fay@example.org"))
    fay = as_user("fay").with_login(joined)
    dana = sign_up("dana")
    path = "/missions/{fay.post("/missions", `{"name":"Polar"}`).text_at("id")}"
    expect fay.put("{path}/crew/dana", `{"role":"director"}`).status() == 200
    expect dana.delete("{path}/crew/fay@example.org").status() == 204
    expect fay.get(path).status() == 404

    // Nobody has checked that the address is hers, so it doesn't get her onto a crew.
    expect dana.put("{path}/crew/fay@example.org", `{"role":"operator"}`).status() == 404
  })
}
