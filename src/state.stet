// The stored data, and the rules that every change to it has to pass.
import json { Json }
import server/private_rows { Private }
import server/saved_state { Tx }
import server/store
import ./compare { Finding }
import ./fleet { Spacecraft }
import ./instruction { Instruction }

pub type MissionName = Text where 1 <= it.size <= 200

pub data Mission { name: MissionName, founder_id: Text, fleet: List<Spacecraft> = [] }

data MissionIndexes { founder: store.Index<Text> }

MissionIndexes is store.Indexes<Text, Private<Mission>> {
  fn add_keys(edit self, _id: Text, stored: Private<Mission>) {
    @founder.add(stored.read_for_index(@founder).founder_id)
  }
}

pub type Role = director | operator
pub Role is Json

// A member's place on a crew. Members can't change their names.
pub data Seat { name: Text, role: Role }

pub data CrewIndexes { member: store.Index<Text>, directors: store.Index<Text> }

CrewIndexes is store.Indexes<(Text, Text), Private<Seat>> {
  fn add_keys(edit self, key: (Text, Text), stored: Private<Seat>) {
    (mission_id, member_id) = key
    @member.add(member_id)
    if stored.read_for_index(@directors).role is :director { @directors.add(mission_id) }
  }
}

const max_instruction_size = 8_000
pub type InstructionText = Text where it.size <= max_instruction_size

// A readback has room to be wordier than the longest instruction.
pub type ReadbackText = Text where it.size <= 32_000

// A recipient's latest readback of an instruction, as it was judged against that `version`.
pub data Readback {
  text: ReadbackText,
  sent_at: Moment,
  attempt: Int,
  version: Int,
  findings: List<Finding>,
}

pub data InstructionIndexes { inbox: store.Index<(Text, Text)> }  // by mission and recipient

InstructionIndexes is store.Indexes<(Text, Text), Private<Instruction>> {
  fn add_keys(edit self, key: (Text, Text), stored: Private<Instruction>) {
    for person in stored.read_for_index(@inbox).recipients { @inbox.add((key.0, person.id)) }
  }
}

// The owner of every Private row is its mission.
pub type State {
  pub missions: store.Table<Text, Private<Mission>, store.InMemory, MissionIndexes> = store.Table(),
  // by mission and member
  pub crew: store.Table<(Text, Text), Private<Seat>, store.InMemory, CrewIndexes> = store.Table(),
  // by mission and id
  pub instructions: store.Table<(
    Text,
    Text,
  ), Private<Instruction>, store.InMemory, InstructionIndexes> = store.Table(),
  // by mission, instruction and member
  pub readbacks: store.Table<(Text, Text, Text), Private<Readback>> = store.Table(),
}

pub State is store.Tables

pub const database = saved_state.Database<State>.new()

pub State is saved_state.Stored {
  keeps_members = true

  // A rule with a message is one that a request may break, and gets 409. The others are for the day
  // that a route has a bug.
  fn rules(before: State, after: State, edit tx: Tx) {
    // A new table won't compile until it's listed here.
    State { missions, crew, instructions, readbacks } = after

    tx.guard_rule(
      "only a director changes a mission or its crew",
      missions.all_changes(before.missions, (id, _, _) => before.may_direct(id, tx.user_id))
        and crew.all_changes(before.crew, ((id, _), _, _) => before.may_direct(id, tx.user_id)),
    )

    tx.guard_rule(
      "only a director posts an instruction, and nobody removes one",
      instructions.all_changes(before.instructions, ((id, _), old_row, new_row) => {
        new_row is not none and (old_row is not none or before.may_direct(id, tx.user_id))
      }),
    )

    tx.guard_rule(
      "nobody reads back for another",
      readbacks.all_changes(before.readbacks, ((_, _, member_id), _, _) => member_id == tx.user_id)
        and instructions.all_changes(before.instructions, (_, old_row, new_row) => {
          new_row is some(stored) and confirms_for_nobody_else(old_row, opened(stored), tx.user_id)
        }),
    )

    tx.guard_rule(
      "only a director amends a clause, and then nobody has confirmed it",
      instructions.all_changes(before.instructions, ((id, _), old_row, new_row) => {
        (some(was), some(now)) = (old_row, new_row) else return true
        is_fair_edit(opened(was), opened(now), before.may_direct(id, tx.user_id))
      }),
    )

    // Otherwise amendments could make an instruction too long to be read back.
    tx.guard_rule(
      "an instruction's clauses have at most 8,000 bytes",
      instructions.all_new_values(
        before.instructions,
        row => opened(row).clauses.sum(clause => clause.draft.text.size),
        size => size <= max_instruction_size,
      ),
      message: "The instruction would be too long.",
    )

    tx.guard_rule(
      "a mission has at most 100,000 instructions",
      instructions.all_changes(
        before.instructions,
        ((id, _), _, _) => instructions.count_under(id) <= 100_000,
      ),
      message: "The mission has too many instructions.",
    )

    tx.guard_rule(
      "a mission has a director",
      crew.all_changes(before.crew, ((id, _), _, _) => crew.count_by(it => it.directors, id) > 0),
      message: "A mission needs at least one director.",
    )

    tx.guard_rule(
      "a crew has at most 1,000 members",
      crew.all_changes(before.crew, ((id, _), _, _) => crew.count_under(id) <= 1_000),
      message: "The crew is full.",
    )

    tx.guard_rule(
      "a mission has at most 1,000 spacecraft",
      missions.all_new_values(
        before.missions,
        row => opened(row).fleet.size,
        size => size <= 1_000,
      ),
      message: "The mission has too many spacecraft.",
    )

    tx.guard_rule(
      "a member founds at most 100 missions",
      missions.count_by(it => it.founder, tx.user_id) <= 100,
      message: "You have founded too many missions.",
    )
  }
}

// Only the rules may call this, since it reads any mission's row.
fn opened<T: Copy>(stored: Private<T>) -> T {
  stored.read(private_rows.read_as(stored.owner)) else panic("a row's owner can read it")
}

// Anyone may found a mission that doesn't exist yet.
fn State.may_direct(self, mission_id: Str, member_id: Str) -> Bool {
  if not @missions.has(mission_id) { return true }
  @crew.get((mission_id, member_id)) is some(seat) and opened(seat).role is :director
}

fn confirms_for_nobody_else(
  before: Private<Instruction>?,
  after: Instruction,
  member_id: Str,
) -> Bool {
  earlier = before.map(stored => opened(stored).clauses) else []
  for at, clause in after.clauses {
    for id in clause.confirmed_by {
      was_there = earlier.get(at) is some(old_clause) and old_clause.confirmed_by.has(id)
      if not was_there and not (id == member_id and after.is_for(id)) { return false }
    }
  }

  true
}

fn is_fair_edit(before: Instruction, after: Instruction, is_director: Bool) -> Bool {
  if before.clauses.size != after.clauses.size { return false }
  for at, clause in after.clauses {
    earlier = before.clauses[at]
    is_amended = clause.draft != earlier.draft or clause.revision != earlier.revision
    if is_amended and not (is_director and clause.confirmed_by.is_empty()) { return false }
  }

  true
}
