// The routes for missions, their crews and their spacecraft.
import error
import json { Json }
import server/http { Created, Reply, Request, Response, SignedIn }
import server/private_rows { Private }
import server/verbs { Verbs }
import ./access
import ./fleet { NewSpacecraft, Spacecraft }
import ./state { database, Mission, MissionName, Role, Seat }

pub fn add_routes(edit router: http.Router<Text>) {
  router.write("POST /missions", found)
  router.read("GET /missions", list)
  router.read("GET /missions/:mission", show)
  router.write("PUT /missions/:mission/crew/:name", set_role)
  router.write("DELETE /missions/:mission/crew/:name", dismiss)
  router.write("POST /missions/:mission/spacecraft", add_spacecraft)
}

data NewMission is Json { name: MissionName }
data MissionSummary is Json { id: Text, name: Text, role: Role }

fn found(caller: SignedIn<Text>, request: Request, new: NewMission) -> Response {
  database.write(request, caller, (state, tx) => {
    id = tx.new_id()
    founder = error.found(tx.members.get(tx.user_id))
    state.missions.insert(id, Private(id, Mission { name: new.name, founder_id: founder.id }))
    state.crew.insert((id, founder.id), Private(id, Seat { name: founder.name, role: :director }))
    Created(MissionSummary { id, name: new.name, role: :director }).respond()
  })
}

type PageSize = Int where 1 <= it <= 100
pub data Paging is http.Query { from: Text = "", limit: PageSize = 50 }

data MissionList { missions: List<MissionSummary>, next: Text? }
MissionList is Json { writes_null = true }

fn list(caller: SignedIn<Text>, request: Request, paging: Paging) -> MissionList {
  database.read(request, state => {
    seats = state.crew.all_with_key(it => it.member, caller.id)
    page = seats.page(paging.from, paging.limit, ((id, _), _) => {
      viewer = access.viewer_for(state, caller, id)
      MissionSummary { id, name: access.mission(state, viewer).name, role: viewer.role() }
    })

    MissionList { missions: page.items, next: page.next }
  })
}

data CrewMember is Json { name: Text, role: Role }

data MissionView is Json {
  id: Text,
  name: Text,
  crew: List<CrewMember>,
  spacecraft: List<Spacecraft>,
}

fn show(caller: SignedIn<Text>, request: Request, mission: Str) -> MissionView {
  database.read(request, state => {
    viewer = access.viewer_for(state, caller, mission)
    crew = access.crew(state, viewer).map(seat => CrewMember { name: seat.name, role: seat.role })
    stored = access.mission(state, viewer)
    MissionView {
      id: mission,
      name: stored.name,
      crew: crew.sorted_by(each => each.name[..]),
      spacecraft: stored.fleet,
    }
  })
}

data NewRole is Json { role: Role }

fn set_role(
  caller: SignedIn<Text>,
  request: Request,
  mission: Str,
  name: Str,
  new: NewRole,
) -> Response {
  database.write(request, caller, (state, tx) => {
    director = access.director_for(state, tx, mission)
    member = error.found(tx.members.by_name(name))
    is_demoted = access.is_director(state, director, member.id) and new.role is :operator
    if is_demoted { tx.withhold_stored_responses(member.id) }
    state.crew.put((mission, member.id), Private(mission, Seat {
      name: member.name,
      role: new.role,
    }))

    http.json_of(200, CrewMember { name: member.name, role: new.role })
  })
}

fn dismiss(caller: SignedIn<Text>, request: Request, mission: Str, name: Str) -> Response {
  database.write(request, caller, (state, tx) => {
    _ = access.director_for(state, tx, mission)

    // A saved founder may be named by an unconfirmed address. Finding them here grants nothing.
    member = error.found(tx.members.any_by_name(name))
    _ = error.found(state.crew.get((mission, member.id)))
    state.crew.remove((mission, member.id))

    // A retry under an old idempotency key skips the check of access, and gets the stored reply.
    tx.withhold_stored_responses(member.id)
    http.empty(204)
  })
}

// There's no route that renames or removes a spacecraft, since saved clauses refer to it by name.
fn add_spacecraft(
  caller: SignedIn<Text>,
  request: Request,
  mission: Str,
  new: NewSpacecraft,
) -> Response {
  database.write(request, caller, (state, tx) => {
    var stored = access.mission(state, access.director_for(state, tx, mission))
    added = fleet.add(edit stored.fleet, new)
      else fail error.conflict("Another spacecraft has one of those names.", code: "name_taken")

    state.missions.put(mission, Private(mission, stored))
    Created(added).respond()
  })
}
