import random
import ./samples { context, statements }

fn describe(finding: Finding, text: Str) -> Text {
  place = if finding.clause is some(at) { "{at + 1} " } else { "" }
  place + match finding.fault {
    :unrecognized(problem) => "unrecognized [{problem.span.of(text)}]"
    :missing(subject, expected) => "{subject.title()} missing: {expected}"
    :different(subject, expected, _, span) => "{subject.title()} [{span.of(text)}] isn't {expected}"
    :extra(subject, _, span) => "{subject.title()} extra [{span.of(text)}]"
  }
}

fn judged(instruction: Str, readback: Str, due: [Int] = [0, 1]) -> Text {
  found = findings(statements(instruction), due, parser.parse(readback, context()))
  found.map(finding => describe(finding, readback)).join(" | ")
}

const told = "burn Aurora 2.5 m/s at 09:30; do not transmit Borealis for 10 min"

test "a readback in other words and another order passes" {
  expect judged(
    told,
    "Roger. For 600 s, Borealis must not broadcast. In 25 min thrust AU-1 by 9 km/h",
  ) == ""
}

test "each slip is pointed out where it is" {
  rest = "; no transmit Borealis for 10 min"
  expect judged(told, "burn Aurora 2.5 km/s at 09:30{rest}")
    == "1 speed [2.5 km/s] isn't by 2.5 m/s"
  expect judged(told, "burn Borealis 2.5 m/s at 09:30{rest}")
    == "1 spacecraft [Borealis] isn't Aurora"
  expect judged(told, "boost Aurora 2.5 m/s at 09:30{rest}") == "1 action [boost] isn't burn"
  expect judged(told, "never burn Aurora 2.5 m/s at 09:30{rest}")
    == "1 prohibition [never burn] isn't burn"
  expect judged(told, "burn Aurora 2.5 m/s by 09:30{rest}")
    == "1 time [by 09:30] isn't at 2027-03-01T09:30:00Z"
  expect judged(told, "burn Aurora at 09:30{rest}") == "1 speed missing: by 2.5 m/s"
  expect judged(told, "burn Aurora 2.5 m/s at 09:30 for 1 s{rest}") == "1 duration extra [for 1 s]"
}

test "a dropped prohibition is a difference" {
  expect judged(told, "burn Aurora 2.5 m/s at 09:30; transmit Borealis for 10 min")
    == "2 prohibition [transmit] isn't do not transmit"
}

test "a cancel word that's dropped or added is a difference, beside any others" {
  expect judged("cancel burn Aurora 1 m/s", "Aurora, scrub burn 100 cm/s") == ""
  expect judged("cancel burn Aurora", "burn Aurora") == "1 cancellation [burn] isn't cancel burn"
  expect judged("burn Aurora", "burn Aurora, scrub") == "1 cancellation [scrub] isn't burn"
  expect judged("cancel burn Aurora 1 m/s", "burn Aurora 2 m/s")
    == "1 cancellation [burn] isn't cancel burn | 1 speed [2 m/s] isn't by 1 m/s"
  expect judged("cancel burn Aurora", "cancel burn Aurora; burn Aurora")
    == "clause extra [burn Aurora]"
  expect judged("cancel burn Aurora; slew Aurora", "slew Aurora")
    == "1 clause missing: cancel Aurora: burn"
}

test "cancelling isn't forbidding" {
  expect judged("cancel burn Aurora", "do not burn Aurora")
    == "1 cancellation [do not burn] isn't cancel burn | 1 prohibition [do not burn] isn't burn"
  expect judged("cancel do not burn Aurora", "cancel burn Aurora")
    == "1 prohibition [burn] isn't do not burn"
  expect judged("cancel do not burn Aurora", "never burn Aurora, scrub") == ""
}

test "a cancelled burn is told apart from the one that replaces it" {
  replaced = "cancel burn Aurora 1 m/s; burn Aurora 2 m/s"
  expect judged(replaced, "cancel burn Aurora 2 m/s; burn Aurora 1 m/s")
    == "2 cancellation [cancel] isn't burn | 1 cancellation [burn] isn't cancel burn"
}

test "a cancelled clause that's said as a live one isn't taken for part of another" {
  expect judged("burn Aurora 1 m/s at 10:00; cancel burn Aurora 1 m/s", "burn Aurora 1 m/s")
    == "2 cancellation [burn] isn't cancel burn | 1 clause missing: Aurora: burn by 1 m/s at 2027-03-01T10:00:00Z"
}

test "the right values under the wrong actions don't pass" {
  expect judged(
    "burn Aurora for 30 s; transmit Aurora for 1 min",
    "burn Aurora for 1 min; transmit Aurora for 30 s",
  ) == "1 duration [for 1 min] isn't for 30 s | 2 duration [for 30 s] isn't for 1 min"
  expect judged("burn Aurora; do not slew Aurora", "do not burn Aurora; slew Aurora")
    == "1 prohibition [do not burn] isn't burn | 2 prohibition [slew] isn't do not slew"
  expect judged("burn Aurora; slew Borealis", "burn Borealis; slew Aurora")
    == "1 spacecraft [Borealis] isn't Aurora | 2 spacecraft [Aurora] isn't Borealis"
}

test "two clauses with one action are told apart" {
  twice = "burn Aurora 1 m/s at 10:00; burn Aurora 2 m/s at 11:00"
  expect judged(twice, "burn Aurora at 11:00 2 m/s; burn Aurora at 10:00 1 m/s") == ""
  expect judged(twice, "burn Aurora 3 m/s at 11:00; burn Aurora 4 m/s at 10:00")
    == "2 speed [3 m/s] isn't by 2 m/s | 1 speed [4 m/s] isn't by 1 m/s"
  expect judged(twice, "burn Aurora 2 m/s at 10:00; burn Aurora 1 m/s at 11:00") != ""
  expect judged(twice, "burn Aurora 1 m/s at 10:00; burn Aurora 1 m/s at 10:00")
    .contains("2 clause missing")
}

test "a wrong value isn't blamed on another clause with the same action" {
  both = "burn Aurora 1 m/s; do not burn Aurora after 12:00"
  expect judged(both, "do not burn Aurora after 13:00; burn Aurora 2 m/s")
    == "2 time [after 13:00] isn't after 2027-03-01T12:00:00Z | 1 speed [2 m/s] isn't by 1 m/s"
}

test "a wrong relation is set against the time that it was given" {
  expect judged("burn Aurora after 10:00 before 11:00", "burn Aurora until 11:00 from 10:00")
    == "1 time [from 10:00] isn't after 2027-03-01T10:00:00Z | 1 time [until 11:00] isn't before 2027-03-01T11:00:00Z"
}

test "a wrong time is set against the time with its relation" {
  expect judged("burn Aurora from 10:00 until 11:00", "burn Aurora until 12:00")
    == "1 time missing: from 2027-03-01T10:00:00Z | 1 time [until 12:00] isn't until 2027-03-01T11:00:00Z"
}

test "a clause that's left out, added or not understood doesn't pass" {
  expect judged("burn Aurora; slew Aurora", "slew Aurora") == "1 clause missing: Aurora: burn"
  expect judged("burn Aurora", "burn Aurora; reboot Aurora") == "clause extra [reboot Aurora]"
  expect judged("burn Aurora", "burn Aurora; if able") == "unrecognized [if]"
  expect judged("burn Aurora", "roger") == "unrecognized [roger] | 1 clause missing: Aurora: burn"
}

test "a clause that's said rightly is never called missing, however much comes before it" {
  filler = each("1", "roger", "reboot Aurora", "roll Borealis by # deg")
  for count in 0..60 {
    before = List.filled_by(count, at => filler.replace("#", "{at}")).join("; ")
    expect not judged("burn Aurora; slew Aurora", "burn Aurora; {before}; slew Aurora")
      .contains("clause missing")
  }
}

test "a readback that's cut short keeps its other findings" {
  report = judged("burn Aurora 1 m/s; slew Aurora", "burn Aurora{"; 1".repeat(50)}; slew Aurora")
  expect report.ends_with("; slew Aurora] | 1 speed missing: by 1 m/s")
}

test "a clause that isn't due may be left out, but not misstated" {
  expect judged("burn Aurora; slew Borealis", "slew Borealis", [1]) == ""
  expect judged("burn Aurora; slew Borealis", "slew Borealis; burn Aurora", [1]) == ""
  expect judged("burn Aurora; slew Borealis", "slew Borealis; no burn Aurora", [1])
    == "1 prohibition [no burn] isn't burn"
}

// A plain model of a clause. Its values are few, so that two often differ in just one of them.
type Few = Int where 1 <= it <= 2

data Order {
  is_aurora: Bool,
  is_burn: Bool,
  is_banned: Bool,
  is_cancelled: Bool = false,
  speed: Few?,
  hour: Few?,
  minutes: Few?,
}

fn as_director(order: Order) -> Text {
  var parts: List<Text> = [
    if order.is_banned { "do not" } else { "" },
    if order.is_burn { "burn" } else { "slew" },
  ]
  parts.push(if order.is_aurora { "Aurora" } else { "Borealis" })
  if order.is_cancelled { parts.push("cancel") }
  if order.speed is some(speed) { parts.push("by {speed * 5} m/s") }
  if order.hour is some(hour) { parts.push("at {9 + hour}:00") }
  if order.minutes is some(minutes) { parts.push("for {minutes} min") }
  parts.join(" ")
}

fn as_operator(order: Order, edit rng: random.Rng) -> Text {
  ban = if order.is_banned { "never " } else { "" }
  var parts: List<Text> = [ban + if order.is_burn { "fire thrusters" } else { "rotate" }]
  parts.push(if order.is_aurora { "au-1" } else { "BOREALIS" })
  if order.is_cancelled { parts.push("scrub") }
  if order.speed is some(speed) { parts.push("{speed * 18}km/h") }
  if order.hour is some(hour) { parts.push("in {hour * 60 - 5} minutes") }
  if order.minutes is some(minutes) { parts.push("lasting {minutes * 60} s") }
  rng.shuffle(edit parts)
  parts.join(" ")
}

test "a readback passes just when it has the same orders" (
  first: Order,
  others: List<Order>,
  slip: Order?,
  seed: u64,
) {
  orders = Set.of([first] + others.first_items(5)).keys()
  var rng = random.new(seed), repeated = copy orders
  if slip is some(order) { repeated[0] = order }
  rng.shuffle(edit repeated)

  var readback = ""
  for order in repeated { readback.add("{as_operator(order, edit rng)}. ") }
  report = judged(orders.map(as_director).join("; "), readback, [0, 1, 2, 3, 4, 5])
  expect (report == "") == (Set.of(repeated) == Set.of(orders))
}

// How many slips would turn one of Aurora's burns into the other.
fn slips_between(a: Order, b: Order) -> Int {
  [a.is_banned != b.is_banned, a.speed != b.speed, a.hour != b.hour, a.minutes != b.minutes].count(
    differs => differs
  )
}

fn every_burn() -> List<Order> {
  values: List<Few?> = [none, 1, 2]
  var burns = List<Order>()
  for is_banned in [false, true] {
    for speed in values {
      for hour in values {
        for minutes in values {
          burns.push(Order { is_aurora: true, is_burn: true, is_banned, speed, hour, minutes })
        }
      }
    }
  }

  burns
}

// The clauses are three slips apart, so there's no doubt which one a single slip was made in.
test "one slip in a clause gives one finding, under that clause" (seed: u64) {
  var rng = random.new(seed), burns = every_burn(), orders = List<Order>()
  rng.shuffle(edit burns)
  for burn in burns {
    if orders.all(order => slips_between(order, burn) >= 3) { orders.push(burn) }
  }

  var said = List<Text>()
  for order in orders {
    near = burns.filter(burn => slips_between(order, burn) == 1)
    said.push(as_operator(near[rng.below(near.size)], edit rng))
  }

  var shuffled = copy said
  rng.shuffle(edit shuffled)
  text = shuffled.join(";")
  clauses = statements(orders.map(as_director).join(";"))
  due = List.filled_by(orders.size, at => at).filter(_ => rng.below(2) == 0)
  found = findings(clauses, due, parser.parse(text, context()))
  expect found.map(finding => said[finding.clause else panic("it names no clause")]) == shuffled
}

test "a right value under a wrong word is set against that value, in either order" {
  (leads, first, second) = each(
    ("at|by|not before|before|after|from", "10:00", "11:00"),
    ("by|to|by at most|to at least|by more than|to less than", "1 deg", "2 deg"),
  )

  var lead = leads.split('|').list()
  for _ in 0..lead.size {
    instruction = "slew Aurora {lead[0]} {first} {lead[1]} {second}"
    (a, b) = ("{lead[2]} {first}", "{lead[3]} {second}")
    wanted = statements(instruction)[0].details
    for readback in ["slew Aurora {a} {b}", "slew Aurora {b} {a}"] {
      report = judged(instruction, readback)
      expect report.contains("[{a}] isn't {wanted[0].wording}")
      expect report.contains("[{b}] isn't {wanted[1].wording}")
    }

    lead.push(lead.remove(0))
  }
}

const busy = "Roger . do not fire thrusters on Aurora by at most 2.5 meters per second for 1 h 30 min ; the Borealis , heat to 20 °C tomorrow from 10:00 UTC until 2027-03-02 11:00 at T+ 5 min"

test "an unknown word never passes, wherever it's put" {
  junk = each("maybe", "not", "and", "~", "?", "(", "-", "7", "½", "\u{0}", "\u{200b}", "\u{202e}")
  parts = busy.words().map(word => Text(word))
  expect judged(busy, busy) == ""
  for at in 0..=parts.size {
    (before, after) = (parts[..at].join(" "), parts[at..].join(" "))
    expect judged(busy, "{before} {junk} {after}").contains("unrecognized")
  }
}

test "a stray character never passes, wherever it's put" {
  junk = each("q", "~", "?", "/", "'", "é", "\u{0}", "\u{a0}")
  characters = busy.char_list().map(each => "{each}")
  for at in 0..=characters.size {
    (before, after) = (characters[..at].join(""), characters[at..].join(""))
    expect judged(busy, "{before}{junk}{after}").contains("unrecognized")
  }
}

// Pieces of the wording, which are shuffled into clauses that are often nearly right.
const pieces = "Aurora|burn|do not|scrub|on|,|by|to|at|for|in|T+|at most|less than|until|after|tomorrow|10:00|23:59:59.999|2027-03-02|UTC|5|-0.25|1.5 h|20 min|3 ms|km|7 W|9 °F|2 deg|by 50 %|at 9999-12-31T23:59Z|before 0000-01-01T00:00Z".split(
  '|'
).map(each => Text(each))

test "whatever is understood reads back from its standard wording" (seed: u64) {
  var rng = random.new(seed)
  for _ in 0..20 {
    var text = "slew Borealis"
    for _ in 0..=rng.below(5) { text.add(" {pieces[rng.below(pieces.size)]}") }
    for found in parser.parse(text, context()).statements {
      expect judged(text, found.wording()) == ""
    }
  }
}
