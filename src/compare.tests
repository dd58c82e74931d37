import ./samples { context, statements }

fn describe(finding: Finding, text: Str) -> Text {
  place = if finding.clause is some(at) { "{at + 1} " } else { "" }
  place + match finding.fault {
    :unrecognized(problem) => "unrecognized [{problem.span.of(text)}]"
    :missing(subject, expected) => "{subject.title()} missing: {expected}"
    :different(subject, expected, _, span) => "{subject.title()} [{span.of(text)}] isn't {expected}"
    :extra(subject, _, span) => "{subject.title()} extra [{span.of(text)}]"
  }
}

fn judged(instruction: Str, readback: Str, due: [Int] = [0, 1]) -> Text {
  found = findings(statements(instruction), due, parser.parse(readback, context()))
  found.map(finding => describe(finding, readback)).join(" | ")
}

const told = "burn Aurora 2.5 m/s at 09:30; do not transmit Borealis for 10 min"

test "a readback in other words and another order passes" {
  expect judged(
    told,
    "Roger. For 600 s, Borealis must not broadcast. In 25 min thrust AU-1 by 9 km/h",
  ) == ""
}

test "each slip is pointed out where it is" {
  rest = "; no transmit Borealis for 10 min"
  expect judged(told, "burn Aurora 2.5 km/s at 09:30{rest}")
    == "1 speed [2.5 km/s] isn't by 2.5 m/s"
  expect judged(told, "burn Borealis 2.5 m/s at 09:30{rest}")
    == "1 spacecraft [Borealis] isn't Aurora"
  expect judged(told, "boost Aurora 2.5 m/s at 09:30{rest}") == "1 action [boost] isn't burn"
  expect judged(told, "never burn Aurora 2.5 m/s at 09:30{rest}")
    == "1 prohibition [never burn] isn't burn"
  expect judged(told, "burn Aurora 2.5 m/s by 09:30{rest}")
    == "1 time [by 09:30] isn't at 2027-03-01T09:30:00Z"
  expect judged(told, "burn Aurora at 09:30{rest}") == "1 speed missing: by 2.5 m/s"
  expect judged(told, "burn Aurora 2.5 m/s at 09:30 for 1 s{rest}") == "1 duration extra [for 1 s]"
}

test "a dropped prohibition is a difference" {
  expect judged(told, "burn Aurora 2.5 m/s at 09:30; transmit Borealis for 10 min")
    == "2 prohibition [transmit] isn't do not transmit"
}

test "the right values under the wrong actions don't pass" {
  expect judged(
    "burn Aurora for 30 s; transmit Aurora for 1 min",
    "burn Aurora for 1 min; transmit Aurora for 30 s",
  ) == "1 duration [for 1 min] isn't for 30 s | 2 duration [for 30 s] isn't for 1 min"
  expect judged("burn Aurora; do not slew Aurora", "do not burn Aurora; slew Aurora")
    == "1 prohibition [do not burn] isn't burn | 2 prohibition [slew] isn't do not slew"
  expect judged("burn Aurora; slew Borealis", "burn Borealis; slew Aurora")
    == "1 spacecraft [Borealis] isn't Aurora | 2 spacecraft [Aurora] isn't Borealis"
}

test "two clauses with one action are told apart" {
  twice = "burn Aurora 1 m/s at 10:00; burn Aurora 2 m/s at 11:00"
  expect judged(twice, "burn Aurora at 11:00 2 m/s; burn Aurora at 10:00 1 m/s") == ""
  expect judged(twice, "burn Aurora 3 m/s at 11:00; burn Aurora 4 m/s at 10:00")
    == "2 speed [3 m/s] isn't by 2 m/s | 1 speed [4 m/s] isn't by 1 m/s"
  expect judged(twice, "burn Aurora 2 m/s at 10:00; burn Aurora 1 m/s at 11:00") != ""
  expect judged(twice, "burn Aurora 1 m/s at 10:00; burn Aurora 1 m/s at 10:00")
    .contains("2 clause missing")
}

test "a wrong time is set against the time with its relation" {
  expect judged("burn Aurora from 10:00 until 11:00", "burn Aurora until 12:00")
    == "1 time missing: from 2027-03-01T10:00:00Z | 1 time [until 12:00] isn't until 2027-03-01T11:00:00Z"
}

test "a clause that's left out, added or not understood doesn't pass" {
  expect judged("burn Aurora; slew Aurora", "slew Aurora") == "1 clause missing: Aurora: burn"
  expect judged("burn Aurora", "burn Aurora; reboot Aurora") == "clause extra [reboot Aurora]"
  expect judged("burn Aurora", "burn Aurora; if able") == "unrecognized [if]"
  expect judged("burn Aurora", "roger") == "unrecognized [roger] | 1 clause missing: Aurora: burn"
}

test "a clause that isn't due may be left out, but not misstated" {
  expect judged("burn Aurora; slew Borealis", "slew Borealis", [1]) == ""
  expect judged("burn Aurora; slew Borealis", "slew Borealis; burn Aurora", [1]) == ""
  expect judged("burn Aurora; slew Borealis", "slew Borealis; no burn Aurora", [1])
    == "1 prohibition [no burn] isn't burn"
}
