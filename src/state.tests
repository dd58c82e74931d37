// These tests break each rule in `State.rules` on purpose. The routes never do, so nothing else
// would notice if a rule were weakened or removed.

import ./instruction { Cancellation, Change, Edit }
import ./parser
import ./row_rules
import ./samples { drafts, posted }

// Dana directs the mission "m", and has sent the instruction "i" to its operators, Ann and Bo.
fn sample() -> State {
  var state = State {}
  state.missions.put("m", Private("m", Mission { name: "Polar", founder_id: "dana" }))
  seat(edit state, "dana", :director)
  for name in ["ann", "bo"] { seat(edit state, name, :operator) }
  save(edit state, posted())
  state
}

fn save(edit state: State, told: Instruction, id: Str = "i") {
  state.instructions.put(("m", id), Private("m", told))
}

fn seat(edit state: State, name: Str, role: Role) {
  state.crew.put(("m", name), Private("m", Seat { name, role }))
}

fn is_allowed(user_id: Str, write: fn(edit State)) -> Bool {
  is_allowed_from(sample(), user_id, write)
}

fn is_allowed_from(before: State, user_id: Str, write: fn(edit State)) -> Bool {
  var after = copy before, tx = saved_state.fake_tx(user_id, Moment.epoch())
  write(edit after)
  saved_state.run_rules(before, after, edit tx)
  tx.broken_rule is none
}

test "only a director changes a mission or its crew" {
  who = each("dana", "ann", "stranger", "")
  renamed = Private("m", Mission { name: "Tropic", founder_id: "dana" })
  expect is_allowed(who, state => state.missions.put("m", renamed)) == (who == "dana")
  expect is_allowed(who, state => seat(edit state, "ann", :director)) == (who == "dana")
  expect is_allowed(who, state => state.crew.remove(("m", "bo"))) == (who == "dana")
}

test "a crew has at most 1,000 members" {
  expect is_allowed("dana", state => for i in 3..1_000 { seat(edit state, "{i}", :operator) })
  expect not is_allowed("dana", state => for i in 3..1_001 { seat(edit state, "{i}", :operator) })
}

test "a mission has at most 1,000 spacecraft" {
  size = each(1_000, 1_001)
  fleet = List.filled_by(size, i => Spacecraft { name: "S{i}", aliases: [] })
  grown = Private("m", Mission { name: "Polar", founder_id: "dana", fleet })
  expect is_allowed("dana", state => state.missions.put("m", grown)) == (size == 1_000)
}

test "a row belongs to the mission in its key" {
  owner = each("m", "other")
  mission = Private(owner, Mission { name: "Tropic", founder_id: "dana" })
  place = Private(owner, Seat { name: "cy", role: :operator })
  expect is_allowed("dana", state => state.missions.put("m", mission)) == (owner == "m")
  expect is_allowed("dana", state => state.crew.put(("m", "cy"), place)) == (owner == "m")
  expect is_allowed("dana", state => state.instructions.put(("m", "j"), Private(owner, posted())))
    == (owner == "m")
  expect is_allowed("ann", state => {
    state.readbacks.put(("m", "i", "ann"), Private(owner, failed()))
  }) == (owner == "m")
}

test "only a director posts an instruction, and nobody removes one" {
  who = each("dana", "ann", "stranger", "")
  expect is_allowed(who, state => save(edit state, posted(author: who, recipients: ["bo"]), "j"))
    == (who == "dana")
  expect not is_allowed(who, state => state.instructions.remove(("m", "i")))
  expect not is_allowed(
    who,
    state => state.instructions.put(("x", "j"), Private("x", posted(author: who, recipients: []))),
  )
}

test "an instruction is posted now, by its author, to others on the crew, with no confirmations" {
  told = each(
    posted(author: "bo"),
    posted(posted_at: Moment.epoch() + 1m),
    posted(recipients: ["ann", "stranger"]),
    posted(recipients: ["ann", "dana"]),
    confirmed(posted(), "ann"),
  )

  expect not is_allowed("dana", state => save(edit state, told, "j"))
}

test "nobody changes an instruction's author, time or recipients" {
  told = each(
    posted(author: "bo"),
    posted(posted_at: Moment.epoch() + 1m),
    posted(recipients: ["ann"]),
    posted(recipients: ["ann", "bo", "dana"]),
  )

  expect not is_allowed(each("dana", "ann"), state => save(edit state, told))
}

fn confirmed(take told: Instruction, member_id: Str) -> Instruction {
  expect told.read_back(member_id, parser.parse("burn Aurora", samples.context())) == []
  told
}

fn passed() -> Readback {
  Readback { text: "burn Aurora", sent_at: Moment.epoch(), attempt: 1, version: 1, findings: [] }
}

fn failed() -> Readback {
  missing = Finding { clause: 0, fault: :missing(:clause, "Aurora: burn") }
  Readback { ..passed(), text: "", findings: [missing] }
}

fn say(edit state: State, member_id: Str, said: Readback) {
  state.readbacks.put(("m", "i", member_id), Private("m", said))
}

fn agree(edit state: State, member_id: Str, said: Readback = passed()) {
  save(edit state, confirmed(posted(), member_id))
  say(edit state, member_id, said)
}

fn after_ann_agreed() -> State {
  var state = sample()
  agree(edit state, "ann")
  state
}

test "nobody reads back for another" {
  who = each("dana", "ann", "bo", "")
  expect is_allowed(who, state => say(edit state, "ann", failed())) == (who == "ann")
  expect is_allowed(who, state => agree(edit state, "ann")) == (who == "ann")
  expect not is_allowed(who, state => save(edit state, confirmed(posted(), "ann")))
  expect is_allowed_from(after_ann_agreed(), who, state => save(edit state, posted()))
    == (who == "ann")
}

test "only a recipient who is still on the crew reads back" {
  expect not is_allowed("dana", state => agree(edit state, "dana"))
  expect not is_allowed("ann", state => {
    state.readbacks.put(("m", "j", "ann"), Private("m", failed()))
  })

  var dismissed = sample()
  dismissed.crew.remove(("m", "ann"))
  expect not is_allowed_from(dismissed, "ann", state => agree(edit state, "ann"))
}

test "a confirmation needs a new readback that passed against this version" {
  expect not is_allowed("ann", state => agree(edit state, "ann", failed()))
  expect not is_allowed("ann", state => agree(edit state, "ann", Readback {
    ..passed(),
    version: 0,
  }))

  var earlier = sample()
  say(edit earlier, "ann", passed())
  expect not is_allowed_from(earlier, "ann", state => agree(edit state, "ann"))
}

test "a saved readback and the confirmations tell the same story" {
  expect not is_allowed("ann", state => say(edit state, "ann", passed()))
  expect not is_allowed_from(after_ann_agreed(), "ann", state => say(edit state, "ann", failed()))
  expect not is_allowed_from(after_ann_agreed(), "ann", state => {
    state.readbacks.remove(("m", "i", "ann"))
  })
}

test "only a director amends a clause, and then nobody has confirmed it" {
  who = each("dana", "ann", "")
  var amended = posted()
  amended.amend(0, drafts("slew Aurora")[0])
  expect is_allowed(who, state => save(edit state, amended)) == (who == "dana")
  expect is_allowed_from(after_ann_agreed(), who, state => save(edit state, amended))
    == (who == "dana")

  // Without a new revision, older readbacks wouldn't be shown as outdated.
  expect not is_allowed(who, state => save(edit state, posted("slew Aurora")))

  _ = amended.read_back("ann", parser.parse("slew Aurora", samples.context()))
  expect not row_rules.revises_fairly(posted(), amended, is_director: true)
}

fn cancelled(take told: Instruction, author: Str = "dana") -> Instruction {
  step = Edit.cancel(Cancellation { author, made_at: Moment.epoch() })
  told.apply(Change { edits: Map.of_pairs([(0, step)]) })
  told
}

test "only a director cancels a clause, and doesn't reword it as they do" {
  who = each("dana", "ann", "")
  expect is_allowed_from(after_ann_agreed(), who, state => save(edit state, cancelled(posted())))
    == (who == "dana")
  expect not is_allowed(who, state => save(edit state, cancelled(posted("slew Aurora"))))
}

test "a cancelled clause never changes again" {
  var before = sample(), revived = posted()
  save(edit before, cancelled(posted()))
  for _ in 0..2 { revived.amend(0, drafts("burn Aurora")[0]) }
  told = each(posted(), revived, cancelled(revived), cancelled(posted(), author: "bo"))
  expect not is_allowed_from(before, "dana", state => save(edit state, told))
}

test "only a director adds a clause, and nobody removes or renumbers one" {
  who = each("dana", "ann", "")
  longer = posted("burn Aurora; slew Aurora")
  expect is_allowed(who, state => save(edit state, longer)) == (who == "dana")
  expect not is_allowed(who, state => save(edit state, posted("slew Aurora; burn Aurora")))

  var before = sample()
  save(edit before, longer)
  expect not is_allowed_from(before, who, state => save(edit state, posted()))
}

test "a new clause has no confirmations, and doesn't revive a cancelled instruction" {
  longer = posted("burn Aurora; slew Aurora")
  var agreed = copy longer
  expect agreed.read_back("ann", parser.parse("burn Aurora; slew Aurora", samples.context())) == []
  expect not is_allowed_from(after_ann_agreed(), "dana", state => save(edit state, agreed))

  var before = sample()
  expect is_allowed_from(before, "dana", state => save(edit state, cancelled(longer)))
  save(edit before, cancelled(posted()))
  expect not is_allowed_from(before, "dana", state => save(edit state, cancelled(longer)))
}
