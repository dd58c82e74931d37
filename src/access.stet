// Who may do what. Handlers look inside rows only through these functions, and don't test the
// caller themselves.
import error
import server/http { SignedIn }
import server/private_rows { Private, Reader }
import server/saved_state { Tx }
import server/store
import ./instruction { Instruction, Person, Status }
import ./state { Mission, Readback, Role, Seat, State }

// A member of a mission's crew. The fields are private, so that handlers can't read a row
// themselves.
pub check Viewer { reader: Reader, id: Text, seat: Seat }

// What a row holds, if it exists and belongs to the mission.
pub spec fn saved<T: Copy>(row: Private<T>?, mission_id: Str) -> T? {
  stored = try row
  try stored.read(private_rows.read_as(mission_id))
}

// Whether this is that member, in that mission, with the name and role that are saved for them.
spec fn Viewer.is_seated(self, state: State, member_id: Str, mission_id: Str) -> Bool {
  @id == member_id
    and @reader.owner == mission_id
    and saved(state.crew.row((mission_id, member_id)), mission_id) == @seat
}

// Someone who isn't on the crew gets 404, as if the mission didn't exist.
fn seated(state: State, member_id: Str, mission_id: Str) -> Viewer {
  claim succeeds == (saved(state.crew.row((mission_id, member_id)), mission_id) is not none)
  claim if succeeds { result.is_seated(state, member_id, mission_id) }

  reader = private_rows.read_as(mission_id)
  stored = error.found(state.crew.get((mission_id, member_id)))
  seat = copy error.found(stored.read(reader))
  Viewer { reader, id: member_id, seat }
}

pub fn viewer_for(state: State, caller: SignedIn<Text>, mission_id: Str) -> Viewer {
  claim succeeds == (saved(state.crew.row((mission_id, caller.id)), mission_id) is not none)
  claim if succeeds { result.is_seated(state, caller.id, mission_id) }

  seated(state, caller.id, mission_id)
}

// A write acts for the member that the rules will judge it by.
pub fn writer_for(state: State, tx: Tx, mission_id: Str) -> Viewer {
  claim succeeds == (saved(state.crew.row((mission_id, tx.user_id)), mission_id) is not none)
  claim if succeeds { result.is_seated(state, tx.user_id, mission_id) }

  seated(state, tx.user_id, mission_id)
}

pub fn director_for(state: State, tx: Tx, mission_id: Str) -> Viewer {
  claim succeeds
    == (saved(state.crew.row((mission_id, tx.user_id)), mission_id) is some(seat)
      and seat.role is :director)
  claim if succeeds { result.is_seated(state, tx.user_id, mission_id) }

  viewer = writer_for(state, tx, mission_id)
  if viewer.seat.role is not :director {
    fail error.forbidden("Only a director of the mission may do this.", code: "not_a_director")
  }

  viewer
}

pub fn Viewer.mission_id(self) -> Text { @reader.owner }

pub fn Viewer.role(self) -> Role { @seat.role }

pub fn Viewer.person(self) -> Person { Person { id: @id, name: @seat.name } }

pub fn mission(state: State, viewer: Viewer) -> Mission {
  claim saved(state.missions.row(viewer.reader.owner), viewer.reader.owner) == result

  stored = state.missions.get(viewer.reader.owner) else panic("a seat's mission exists")
  stored.read(viewer.reader) else panic("a mission owns its row")
}

pub fn crew(state: State, viewer: Viewer) -> List<Seat> {
  state.crew.all().under(viewer.reader.owner).values().map(stored => {
    stored.read(viewer.reader) else panic("a mission owns its seats")
  })
}

pub fn is_on_crew(state: State, viewer: Viewer, member_id: Str) -> Bool {
  state.crew.has((viewer.reader.owner, member_id))
}

pub fn is_director(state: State, viewer: Viewer, member_id: Str) -> Bool {
  stored = state.crew.get((viewer.reader.owner, member_id)) else return false
  seat = stored.read(viewer.reader) else panic("a mission owns its seats")
  seat.role is :director
}

// A director sees all of the mission's instructions, and an operator those that were sent to them.
pub fn read_instruction(viewer: Viewer, stored: Private<Instruction>) -> Instruction? {
  claim if result is some(told) {
    stored.owner == viewer.reader.owner
      and (viewer.seat.role is :director or told.is_for(viewer.id))
  }

  told = try stored.read(viewer.reader)
  if viewer.seat.role is :director or told.is_for(viewer.id) { told } else { none }
}

pub fn instruction(state: State, viewer: Viewer, id: Str) -> Instruction {
  spec row = saved(state.instructions.row((viewer.reader.owner, id)), viewer.reader.owner)
  claim succeeds
    == (row is some(told) and (viewer.seat.role is :director or told.is_for(viewer.id)))
  claim if succeeds { row is some(told) and identical(result, told) }

  stored = error.found(state.instructions.get((viewer.reader.owner, id)))
  error.found(read_instruction(viewer, stored))
}

// The ids of a page of the instructions that the viewer may see, newest first.
pub fn instruction_ids(state: State, viewer: Viewer, cursor: Str, limit: Int) -> store.Page<Text> {
  mission_id = viewer.reader.owner
  if viewer.seat.role is :director {
    return state.instructions.all()
      .under(mission_id)
      .reversed()
      .page(cursor, limit, ((_, id), _) => id)
  }

  inbox = state.instructions.all_with_key(it => it.inbox, (mission_id, viewer.id))
  inbox.reversed().page(cursor, limit, ((_, id), _) => id)
}

// The same, for just the instructions that are outstanding.
pub fn outstanding_ids(state: State, viewer: Viewer, cursor: Str, limit: Int) -> store.Page<Text> {
  claim every id in result.items {
    outstanding(state, viewer).rows_left().has((viewer.reader.owner, id))
  }

  outstanding(state, viewer).reversed().page(cursor, limit, ((_, id), _) => id)
}

pub type Walk =
  store.Iter<(Text, Text), Private<Instruction>, store.InMemory, store.ByIndex<(Text, Text)>>

// A director waits for every recipient. An operator's list goes by their own agreement alone, or it
// would tell them when the others' readbacks pass.
pub fn outstanding(state: State, viewer: Viewer) -> Walk {
  claim every key, _ in result.rows_left() {
    key.0 == viewer.reader.owner and state.instructions.row(key) is not none
  }

  claim every id: Text {
    if saved(state.instructions.row((viewer.reader.owner, id)), viewer.reader.owner) is some(told) {
      result.rows_left().has((viewer.reader.owner, id))
        == if viewer.seat.role is :director {
          any person in told.recipients { not told.has_agreed(person.id) }
        } else {
          told.is_for(viewer.id) and not told.has_agreed(viewer.id)
        }
    }
  }

  mission_id = viewer.reader.owner
  if viewer.seat.role is :director {
    return state.instructions.all_with_key(it => it.outstanding, mission_id)
  }

  state.instructions.all_with_key(it => it.owed, (mission_id, viewer.id))
}

// The instruction, if the viewer is one of those who have to read it back.
pub fn instruction_to_read_back(state: State, viewer: Viewer, id: Str) -> Instruction {
  spec row = saved(state.instructions.row((viewer.reader.owner, id)), viewer.reader.owner)
  claim succeeds == (row is some(told) and told.is_for(viewer.id))
  claim if succeeds { row is some(told) and identical(result, told) }

  told = instruction(state, viewer, id)
  if not told.is_for(viewer.id) {
    fail error.forbidden("This instruction wasn't sent to you.", code: "not_a_recipient")
  }

  told
}

// A director sees how everyone has answered, and an operator just how they have.
fn Viewer.may_see_answer_of(self, member_id: Str) -> Bool {
  @seat.role is :director or member_id == @id
}

fn visible_recipients(viewer: Viewer, told: Instruction) -> List<Person> {
  claim if viewer.seat.role is :director { result == told.recipients }
  claim if viewer.seat.role is :operator {
    result == told.recipients.filter(person => person.id == viewer.id)
  }

  told.recipients.filter(person => viewer.may_see_answer_of(person.id))
}

pub fn readback(state: State, viewer: Viewer, id: Str, member_id: Str) -> Readback? {
  spec row = saved(state.readbacks.row((viewer.reader.owner, id, member_id)), viewer.reader.owner)
  claim result == if viewer.seat.role is :director or member_id == viewer.id { row } else { none }
  claim if member_id == viewer.id and result is none {
    state.readbacks.row((viewer.reader.owner, id, member_id)) is none
  }

  if not viewer.may_see_answer_of(member_id) { return none }
  stored = try state.readbacks.get((viewer.reader.owner, id, member_id))
  stored.read(viewer.reader) else panic("a mission owns its readbacks")
}

pub data Answer { person: Person, status: Status, latest: Readback? }

// All that a viewer may know of an instruction. Their pages are made from this alone.
pub data Board { id: Text, told: Instruction, answers: List<Answer> }

// A summary leaves out the readbacks, since holding all of them at once is slow.
pub fn board(state: State, viewer: Viewer, id: Str, has_readbacks: Bool) -> Board {
  // Nothing is hidden from a director.
  claim if viewer.seat.role is :director and instruction(state, viewer, id) returns told {
    succeeds
      and identical(result.told, told)
      and result.answers.map(answer => answer.person) == told.recipients
  }

  claim if succeeds {
    every answer in result.answers {
      said = readback(state, viewer, id, answer.person.id)
      answer.status == result.told.status(answer.person.id, said?.findings)
        and if has_readbacks { answer.latest == said }
    }
  }

  var told = instruction(state, viewer, id)
  if viewer.seat.role is :operator { told = told.as_seen_by(viewer.id) }
  answers = visible_recipients(viewer, told).map(person => {
    latest = readback(state, viewer, id, person.id)
    status = told.status(person.id, latest?.findings)
    Answer { person, status, latest: if has_readbacks { latest } else { none } }
  })

  Board { id, told, answers }
}
