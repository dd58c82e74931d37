// A server for the scenes in scenes/ that can't use `main` itself. It's here because it needs
// main.stet's private functions.
import json { Json }
import server/private_rows { Private }
import server/verbs { Verbs }
import ./instruction { Draft, Instruction, Person }
import ./samples

// The search for leaks tries each word of every reply in every input, and GET /vocabulary has too
// many for it to finish. So this leaves out that route, which reads no saved data.
pub fn serve_data_routes(has_unchecked_routes: Bool) -> u8 {
  code = accounts.read_join_code()
  with saved_state.Store = database.open(), settings.Given = settings.give(code) {
    http.serve("127.0.0.1", 8090, http.Config {}, sign_in, http.coded_errors, router => {
      add_data_routes(edit router)
      if has_unchecked_routes { add_unchecked_routes(edit router) }
    }, store: database.upkeep())
  }

  0
}

fn add_unchecked_routes(edit router: http.Router<Text>) {
  router.with(members.slow, group => group.write("POST /unchecked-join", join_unchecked))
  router.write("POST /missions/:mission/unchecked", post_unchecked)
}

// Saved data may have members who joined when any name was accepted. This route makes one.
fn join_unchecked(_: http.Anyone<http.NoLimit>, request: http.Request) -> http.Response {
  members.sign_up_by_name(request, database)
}

data Unchecked is Json { text: Text }

// Saved data may have clauses whose times no moment fits. This route posts one, by reading the text
// as a readback.
fn post_unchecked(
  caller: http.SignedIn<Text>,
  request: http.Request,
  mission: Str,
  new: Unchecked,
) -> http.Response {
  database.write(request, caller, (state, tx) => {
    dana = access.director_for(state, tx, mission).person()
    ann = tx.members.by_name("ann") else panic("Ann has joined")
    drafts = samples.statements(new.text).map(each => Draft(each, new.text, dana.name, tx.now))
    told = Instruction(dana, tx.now, [Person { id: ann.id, name: ann.name }], drafts)
    id = tx.new_id()
    state.instructions.insert((mission, id), Private(mission, told))
    http.text(201, id)
  })
}
