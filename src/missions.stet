// The routes for missions.
import json { Json }
import server/http { Created, Reply, Request, Response, SignedIn }
import server/private_rows { Private }
import server/verbs { Verbs }
import ./state { database, Mission, MissionName }

pub fn add_routes(edit router: http.Router<Text>) { router.write("POST /missions", found) }

data NewMission is Json { name: MissionName }
data MissionSummary is Json { id: Text, name: Text }

fn found(caller: SignedIn<Text>, request: Request, new: NewMission) -> Response {
  database.write(request, caller, (state, tx) => {
    id = tx.new_id()
    state.missions.insert(id, Private(id, Mission { name: new.name, founder_id: tx.user_id }))
    Created(MissionSummary { id, name: new.name }).respond()
  })
}
