// Who may do what. Handlers look inside rows only through these functions, and don't test the
// caller themselves.
import error
import server/http { SignedIn }
import server/private_rows { Reader }
import ./state { Mission, Role, Seat, State }

// A member of a mission's crew. The fields are private, so that handlers can't read a row
// themselves.
pub check Viewer { reader: Reader, id: Text, seat: Seat }

// Someone who isn't on the crew gets 404, as if the mission didn't exist.
pub fn viewer_for(state: State, caller: SignedIn<Text>, mission_id: Str) -> Viewer {
  claim if succeeds {
    result.id == caller.id and state.crew.has((result.reader.owner, caller.id))
  }

  reader = private_rows.read_as(mission_id)
  stored = error.found(state.crew.get((mission_id, caller.id)))
  seat = copy error.found(stored.read(reader))
  Viewer { reader, id: caller.id, seat }
}

pub fn director_for(state: State, caller: SignedIn<Text>, mission_id: Str) -> Viewer {
  claim if succeeds { result.seat.role is :director }

  viewer = viewer_for(state, caller, mission_id)
  if viewer.seat.role is not :director {
    fail error.forbidden("Only a director of the mission may do this.", code: "not_a_director")
  }

  viewer
}

pub fn Viewer.role(self) -> Role { @seat.role }

pub fn mission(state: State, viewer: Viewer) -> Mission {
  stored = state.missions.get(viewer.reader.owner) else panic("a seat's mission exists")
  stored.read(viewer.reader) else panic("a mission owns its row")
}

pub fn crew(state: State, viewer: Viewer) -> List<Seat> {
  state.crew.all().under(viewer.reader.owner).values().map(stored => {
    stored.read(viewer.reader) else panic("a mission owns its seats")
  })
}
