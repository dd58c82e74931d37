// These tests break each rule in `State.rules` on purpose. The routes never do, so nothing else
// would notice if a rule were weakened or removed.

import ./instruction { Draft, Person }
import ./samples
import ./parser

// Dana directs the mission "m", and has sent the instruction "i" to its operators, Ann and Bo.
fn sample() -> State {
  var state = State {}
  state.missions.put("m", Private("m", Mission { name: "Polar", founder_id: "dana" }))
  seat(edit state, "dana", :director)
  for name in ["ann", "bo"] { seat(edit state, name, :operator) }
  state.instructions.put(("m", "i"), Private("m", order()))
  state
}

fn draft(text: Str) -> Draft {
  Draft { text, statement: samples.statements(text)[0], author: "dana", written_at: Moment.epoch() }
}

fn order() -> Instruction {
  people = ["dana", "ann", "bo"].map(name => Person { id: name, name })
  Instruction(people[0], Moment.epoch(), people[1..], [draft("burn Aurora")])
}

fn seat(edit state: State, name: Str, role: Role) {
  state.crew.put(("m", name), Private("m", Seat { name, role }))
}

fn is_allowed(user_id: Str, make_edit: fn(edit State)) -> Bool {
  before = sample()
  var after = copy before, tx = saved_state.fake_tx(user_id, Moment.epoch())
  make_edit(edit after)
  saved_state.run_rules(before, after, edit tx)
  tx.broken_rule is none
}

test "only a director changes a mission or its crew" {
  who = each("dana", "ann", "stranger", "")
  renamed = Private("m", Mission { name: "Tropic", founder_id: "dana" })
  expect is_allowed(who, state => state.missions.put("m", renamed)) == (who == "dana")
  expect is_allowed(who, state => seat(edit state, "ann", :director)) == (who == "dana")
  expect is_allowed(who, state => state.crew.remove(("m", "bo"))) == (who == "dana")
}

test "a crew has at most 1,000 members" {
  expect is_allowed("dana", state => for i in 3..1_000 { seat(edit state, "{i}", :operator) })
  expect not is_allowed("dana", state => for i in 3..1_001 { seat(edit state, "{i}", :operator) })
}

test "a mission has at most 1,000 spacecraft" {
  size = each(1_000, 1_001)
  fleet = List.filled_by(size, i => Spacecraft { name: "S{i}", aliases: [] })
  grown = Private("m", Mission { name: "Polar", founder_id: "dana", fleet })
  expect is_allowed("dana", state => state.missions.put("m", grown)) == (size == 1_000)
}

test "only a director posts an instruction, and nobody removes one" {
  who = each("dana", "ann", "stranger", "")
  expect is_allowed(who, state => state.instructions.put(("m", "j"), Private("m", order())))
    == (who == "dana")
  expect not is_allowed(who, state => state.instructions.remove(("m", "i")))
}

fn confirm(edit state: State, member_id: Str) {
  var told = order()
  _ = told.read_back(member_id, parser.parse("burn Aurora", samples.context()))
  state.instructions.put(("m", "i"), Private("m", told))
}

test "nobody reads back for another" {
  who = each("dana", "ann", "bo", "")
  said = Private("m", Readback {
    text: "",
    sent_at: Moment.epoch(),
    attempt: 1,
    version: 1,
    findings: [],
  })

  expect is_allowed(who, state => state.readbacks.put(("m", "i", "ann"), said)) == (who == "ann")
  expect is_allowed(who, state => confirm(edit state, "ann")) == (who == "ann")
  expect not is_allowed("dana", state => confirm(edit state, "dana"))
}

test "only a director amends a clause, and then nobody has confirmed it" {
  who = each("dana", "ann", "")
  var amended = order()
  amended.amend(0, draft("slew Aurora"))
  expect is_allowed(who, state => state.instructions.put(("m", "i"), Private("m", amended)))
    == (who == "dana")

  _ = amended.read_back("ann", parser.parse("slew Aurora", samples.context()))
  expect not is_fair_edit(order(), amended, is_director: true)
}
