// Who may do what. Handlers look inside rows only through these functions, and don't test the
// caller themselves.
import error
import server/http { SignedIn }
import server/private_rows { Private, Reader }
import ./instruction { Instruction, Person }
import ./state { Mission, Role, Seat, State }

// A member of a mission's crew. The fields are private, so that handlers can't read a row
// themselves.
pub check Viewer { reader: Reader, id: Text, seat: Seat }

// Someone who isn't on the crew gets 404, as if the mission didn't exist.
pub fn viewer_for(state: State, caller: SignedIn<Text>, mission_id: Str) -> Viewer {
  claim if succeeds {
    result.id == caller.id and state.crew.has((result.reader.owner, caller.id))
  }

  reader = private_rows.read_as(mission_id)
  stored = error.found(state.crew.get((mission_id, caller.id)))
  seat = copy error.found(stored.read(reader))
  Viewer { reader, id: caller.id, seat }
}

pub fn director_for(state: State, caller: SignedIn<Text>, mission_id: Str) -> Viewer {
  claim if succeeds { result.seat.role is :director }

  viewer = viewer_for(state, caller, mission_id)
  if viewer.seat.role is not :director {
    fail error.forbidden("Only a director of the mission may do this.", code: "not_a_director")
  }

  viewer
}

pub fn Viewer.role(self) -> Role { @seat.role }

pub fn Viewer.person(self) -> Person { Person { id: @id, name: @seat.name } }

pub fn mission(state: State, viewer: Viewer) -> Mission {
  stored = state.missions.get(viewer.reader.owner) else panic("a seat's mission exists")
  stored.read(viewer.reader) else panic("a mission owns its row")
}

pub fn crew(state: State, viewer: Viewer) -> List<Seat> {
  state.crew.all().under(viewer.reader.owner).values().map(stored => {
    stored.read(viewer.reader) else panic("a mission owns its seats")
  })
}

pub fn is_on_crew(state: State, viewer: Viewer, member_id: Str) -> Bool {
  state.crew.has((viewer.reader.owner, member_id))
}

// A director sees all of the mission's instructions, and an operator those that were sent to them.
pub fn read_instruction(viewer: Viewer, stored: Private<Instruction>) -> Instruction? {
  claim if result is some(told) {
    stored.owner == viewer.reader.owner
      and (viewer.seat.role is :director or told.is_for(viewer.id))
  }

  told = try stored.read(viewer.reader)
  if viewer.seat.role is :director or told.is_for(viewer.id) { told } else { none }
}

pub fn instruction(state: State, viewer: Viewer, id: Str) -> Instruction {
  stored = error.found(state.instructions.get((viewer.reader.owner, id)))
  error.found(read_instruction(viewer, stored))
}
