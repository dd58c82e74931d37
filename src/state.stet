// The stored data, and the rules that every write has to pass.
import json { Json }
import server/private_rows { Private }
import server/saved_state { Tx }
import server/store
import ./compare { Finding }
import ./fleet { Spacecraft }
import ./instruction { Instruction }
import ./parser
import ./row_rules

pub type MissionName = Text where 1 <= it.size <= 200

pub data Mission { name: MissionName, founder_id: Text, fleet: List<Spacecraft> = [] }

data MissionIndexes { founder: store.Index<Text> }

MissionIndexes is store.Indexes<Text, Private<Mission>> {
  fn add_keys(edit self, _id: Text, stored: Private<Mission>) {
    @founder.add(stored.read_for_index(@founder).founder_id)
  }
}

pub type Role = director | operator
pub Role is Json

// A member's place on a crew. Members can't change their names.
pub data Seat { name: Text, role: Role }

pub data CrewIndexes { member: store.Index<Text>, directors: store.Index<Text> }

CrewIndexes is store.Indexes<(Text, Text), Private<Seat>> {
  fn add_keys(edit self, key: (Text, Text), stored: Private<Seat>) {
    (mission_id, member_id) = key
    @member.add(member_id)
    if stored.read_for_index(@directors).role is :director { @directors.add(mission_id) }
  }
}

const max_instruction_size = 8_000
pub type InstructionText = Text where it.size <= max_instruction_size

// A readback has room to be wordier than the longest instruction.
pub type ReadbackText = Text where it.size <= 32_000

// A recipient's latest readback of an instruction, as it was judged against that `version`.
pub data Readback {
  text: ReadbackText,
  sent_at: Moment,
  attempt: Int,
  version: Int,
  findings: List<Finding>,
}

pub data InstructionIndexes {
  inbox: store.Index<(Text, Text)>,  // by mission and recipient
  owed: store.Index<(Text, Text)>,   // the same, while that recipient hasn't agreed
  outstanding: store.Index<Text>,    // by mission, while any recipient hasn't agreed
}

InstructionIndexes is store.Indexes<(Text, Text), Private<Instruction>> {
  fn add_keys(edit self, key: (Text, Text), stored: Private<Instruction>) {
    spec saved = stored.read_for_index(old @inbox)
    claim every mission_id: Text, member_id: Text {
      @owed.has((mission_id, member_id))
        == ((old @owed).has((mission_id, member_id))
          or (mission_id == key.0 and saved.is_for(member_id) and not saved.has_agreed(member_id)))
    }

    claim every mission_id: Text {
      @outstanding.has(mission_id)
        == ((old @outstanding).has(mission_id)
          or (mission_id == key.0
            and any person in saved.recipients { not saved.has_agreed(person.id) }))
    }

    told = stored.read_for_index(@inbox)
    for at, person in told.recipients {
      invariant every mission_id: Text, member_id: Text {
        @owed.has((mission_id, member_id))
          == ((old @owed).has((mission_id, member_id))
            or (mission_id == key.0
              and not told.has_agreed(member_id)
              and any done in 0..at { told.recipients[done].id == member_id }))
      }

      @inbox.add((key.0, person.id))
      if not told.has_agreed(person.id) { @owed.add((key.0, person.id)) }
    }

    if told.recipients.any(person => not told.has_agreed(person.id)) { @outstanding.add(key.0) }
  }
}

// The owner of every Private row is its mission.
pub type State {
  pub missions: store.Table<Text, Private<Mission>, store.InMemory, MissionIndexes> = store.Table(),
  // by mission and member
  pub crew: store.Table<(Text, Text), Private<Seat>, store.InMemory, CrewIndexes> = store.Table(),
  // by mission and id
  pub instructions: store.Table<(
    Text,
    Text,
  ), Private<Instruction>, store.InMemory, InstructionIndexes> = store.Table(),
  // by mission, instruction and member
  pub readbacks: store.Table<(Text, Text, Text), Private<Readback>> = store.Table(),
}

pub State is store.Tables

pub const database = saved_state.Database<State>.new()

pub State is saved_state.Stored {
  keeps_members = true

  // A rule with a message is one that a request may break, and gets 409. The others are for the day
  // that a route has a bug.
  fn rules(before: State, after: State, edit tx: Tx) {
    // A new table won't compile until it's listed here.
    State { missions, crew, instructions, readbacks } = after

    rows_are_owned = tx.keeps_rule(
      "a row belongs to the mission in its key",
      missions.all_changes(before.missions, (id, _, row) => is_owned_by(row, id))
        and crew.all_changes(before.crew, (key, _, row) => is_owned_by(row, key.0))
        and instructions.all_changes(before.instructions, (key, _, row) => is_owned_by(row, key.0))
        and readbacks.all_changes(before.readbacks, (key, _, row) => is_owned_by(row, key.0)),
    )

    proved require rows_are_owned

    directors_manage = tx.keeps_rule(
      "only a director changes a mission or its crew",
      missions.all_changes(before.missions, (id, _, _) => before.may_manage(id, tx.user_id))
        and crew.all_changes(before.crew, ((id, _), _, _) => before.may_manage(id, tx.user_id)),
    )

    proved require directors_manage

    directors_post = tx.keeps_rule(
      "only a director posts an instruction, as themselves and to others on the crew",
      instructions.all_changes(before.instructions, ((id, _), old_row, new_row) => {
        (none, some(stored)) = (old_row, new_row) else return true
        before.is_fair_posting(id, opened(stored), tx.user_id, tx.now)
      }),
    )

    proved require directors_post

    heading_is_fixed = tx.keeps_rule(
      "an instruction stays, with its author, time and recipients, and loses no clause",
      instructions.all_changes(before.instructions, (_, old_row, new_row) => {
        was = old_row else return true
        new_row is some(now) and row_rules.keeps_heading(opened(was), opened(now))
      }),
    )

    proved require heading_is_fixed

    amendments_are_fair = tx.keeps_rule(
      "only a director amends or cancels a live clause, and then nobody has confirmed it",
      instructions.all_changes(before.instructions, ((id, _), old_row, new_row) => {
        (some(was), some(now)) = (old_row, new_row) else return true
        row_rules.revises_fairly(opened(was), opened(now), before.is_director(id, tx.user_id))
      }),
    )

    proved require amendments_are_fair

    additions_are_fair = tx.keeps_rule(
      "only a director adds a clause, to a live instruction, and nobody has confirmed it",
      instructions.all_changes(before.instructions, ((id, _), old_row, new_row) => {
        (some(was), some(now)) = (old_row, new_row) else return true
        row_rules.adds_fairly(opened(was), opened(now), before.is_director(id, tx.user_id))
      }),
    )

    proved require additions_are_fair

    own_answers_only = tx.keeps_rule(
      "nobody reads back for another",
      readbacks.all_changes(before.readbacks, (key, _, _) => key.2 == tx.user_id)
        and instructions.all_changes(before.instructions, (_, old_row, new_row) => {
          (some(was), some(now)) = (old_row, new_row) else return true
          row_rules.leaves_others_alone(opened(was), opened(now), tx.user_id)
        }),
    )

    proved require own_answers_only

    readbacks_are_fair = tx.keeps_rule(
      "a readback is a recipient's, and they have agreed just if it passed",
      readbacks.all_changes(before.readbacks, (key, _, new_row) => {
        new_row is some(stored) and after.is_fair_readback(key, opened(stored))
      }),
    )

    proved require readbacks_are_fair

    confirmations_are_earned = tx.keeps_rule(
      "a clause is only confirmed by a passing readback",
      instructions.all_changes(before.instructions, ((mission_id, id), old_row, new_row) => {
        (some(was), some(now)) = (old_row, new_row) else return true
        not row_rules.gains_confirmation(opened(was), opened(now), tx.user_id)
          or has_just_passed(before, after, (mission_id, id, tx.user_id))
      }),
    )

    proved require confirmations_are_earned

    // Without these two, changes could make an instruction too long to be read back.
    tx.guard_rule(
      "an instruction's clauses have at most 8,000 bytes",
      instructions.all_new_values(
        before.instructions,
        row => opened(row).clauses.sum(clause => clause.draft.text.size),
        size => size <= max_instruction_size,
      ),
      message: "The instruction would be too long.",
    )

    tx.guard_rule(
      "an instruction has at most 50 clauses",
      instructions.all_new_values(
        before.instructions,
        row => opened(row).clauses.size,
        size => size <= parser.max_clauses,
      ),
      message: "The instruction would have too many clauses.",
    )

    tx.guard_rule(
      "a mission has at most 100,000 instructions",
      instructions.all_changes(
        before.instructions,
        ((id, _), _, _) => instructions.count_under(id) <= 100_000,
      ),
      message: "The mission has too many instructions.",
    )

    tx.guard_rule(
      "a mission has a director",
      crew.all_changes(before.crew, ((id, _), _, _) => crew.count_by(it => it.directors, id) > 0),
      message: "A mission needs at least one director.",
    )

    tx.guard_rule(
      "a crew has at most 1,000 members",
      crew.all_changes(before.crew, ((id, _), _, _) => crew.count_under(id) <= 1_000),
      message: "The crew is full.",
    )

    tx.guard_rule(
      "a mission has at most 1,000 spacecraft",
      missions.all_new_values(
        before.missions,
        row => opened(row).fleet.size,
        size => size <= 1_000,
      ),
      message: "The mission has too many spacecraft.",
    )

    tx.guard_rule(
      "a member founds at most 100 missions",
      missions.count_by(it => it.founder, tx.user_id) <= 100,
      message: "You have founded too many missions.",
    )
  }
}

// Only the rules may call this, since it reads any mission's row.
fn opened<T>(stored: Private<T>) -> read T {
  stored.read(private_rows.read_as(stored.owner)) else panic("a row's owner can read it")
}

fn is_owned_by<T>(row: Private<T>?, mission_id: Str) -> Bool {
  stored = row else return true
  stored.owner == mission_id
}

fn State.is_director(self, mission_id: Str, member_id: Str) -> Bool {
  @crew.get((mission_id, member_id)) is some(seat) and opened(seat).role is :director
}

// Anyone may found a mission that doesn't exist yet.
fn State.may_manage(self, mission_id: Str, member_id: Str) -> Bool {
  not @missions.has(mission_id) or @is_director(mission_id, member_id)
}

fn State.is_fair_posting(
  self,
  mission_id: Str,
  told: Instruction,
  member_id: Str,
  now: Moment,
) -> Bool {
  @is_director(mission_id, member_id)
    and told.author.id == member_id
    and told.posted_at == now
    and told.recipients.all(person => person.id != member_id and @crew.has((mission_id, person.id)))
    and told.clauses.all(clause => clause.confirmed_by.is_empty())
}

fn State.is_fair_readback(self, key: (Text, Text, Text), said: Readback) -> Bool {
  (mission_id, id, member_id) = key
  told = opened(@instructions.get((mission_id, id)) else return false)
  @crew.has((mission_id, member_id))
    and told.is_for(member_id)
    and said.version == told.version()
    and said.findings.is_empty() == told.has_agreed(member_id)
}

// Whether this write saved a new readback under that key, which has no findings.
fn has_just_passed(before: State, after: State, key: (Text, Text, Text)) -> Bool {
  said = opened(after.readbacks.get(key) else return false)
  earlier_attempts = if before.readbacks.get(key) is some(row) { opened(row).attempt } else { 0 }
  said.attempt > earlier_attempts and said.findings.is_empty()
}
