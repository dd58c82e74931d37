// The routes for instructions, their readbacks, their amendments and their changes.
import error
import json { Json }
import server/http { Request, Response, SignedIn }
import server/private_rows { Private }
import server/saved_state { Tx }
import server/verbs { Verbs }
import ./access { Viewer }
import ./changes { NewChange, Rewording }
import ./fleet
import ./instruction { Draft, Instruction, Person }
import ./missions { Paging }
import ./parser { Context }
import ./refusals { BadWording }
import ./state { database, InstructionText, Readback, ReadbackText, State }
import ./times { Anchors }
import ./views { InstructionView, Summary }

pub fn add_routes(edit router: http.Router<Text>) {
  router.write("POST /missions/:mission/instructions", post)
  router.read("GET /missions/:mission/instructions", list)
  router.read("GET /missions/:mission/instructions/:id", show)
  router.write("POST /missions/:mission/instructions/:id/readbacks", read_back)
  router.write("PUT /missions/:mission/instructions/:id/clauses/:number", amend)
  router.write("POST /missions/:mission/instructions/:id/changes", change)
}

// Like `database.write`, but `f` may also fail with BadWording, which gets its own reply.
fn write(
  request: Request,
  caller: SignedIn<Text>,
  f: saved_state.Edit<State, Response, BadWording>,
) -> Response {
  database.write(request, caller, (state, tx) => {
    f(edit state, edit tx) catch BadWording(bad) { bad.reply() }
  })
}

type Names = List<Text> where 1 <= it.size <= 100
data NewInstruction is Json { text: InstructionText, recipients: Names }

fn post(caller: SignedIn<Text>, request: Request, mission: Str, new: NewInstruction) -> Response {
  write(request, caller, (state, tx) => {
    // What's posted is all that the director's text says, and all of that was understood.
    claim before Instruction.new(_, _, _, posted) {
      last parser.parse(text, _) returned parsed
        and text == new.text
        and parsed.problems.is_empty()
        and posted.map(each => each.statement) == parsed.statements
    }

    director = access.director_for(state, tx, mission)
    recipients = find_recipients(state, tx, director, new.recipients)
    anchors = Anchors { sent_at: tx.now, posted_at: tx.now }
    reading = parser.parse(new.text, context(state, director, anchors, is_instruction: true))
    if not reading.problems.is_empty() { fail refusals.unrecognized(new.text, reading.problems) }

    drafts = reading.statements.map(each => Draft(each, new.text, director.person().name, tx.now))
    told = Instruction(director.person(), tx.now, recipients, drafts)
    id = tx.new_id()
    state.instructions.insert((mission, id), Private(mission, told))
    http.json_of(201, views.instruction(access.board(state, director, id, has_readbacks: true)))
  })
}

fn find_recipients(state: State, tx: Tx, director: Viewer, names: [Text]) -> List<Person> {
  claim if succeeds {
    every person in result {
      person.id != tx.user_id and access.is_on_crew(state, director, person.id)
    }
  }

  // They're all of the members who were named, and nobody else.
  claim if succeeds {
    (every person in result {
      any name in names { tx.members.by_name(name)?.id == person.id }
    })
      and every name in names {
        any person in result { tx.members.by_name(name)?.id == person.id }
      }
  }

  var recipients = List<Person>()
  for index, name in names {
    some(member) = tx.members.by_name(name) else fail not_on_crew(index)
    if not access.is_on_crew(state, director, member.id) { fail not_on_crew(index) }
    if member.id == tx.user_id {
      fail error.new(422, "You can't send an instruction to yourself.", code: "own_instruction")
    }

    recipients.push_unique(Person { id: member.id, name: member.name })
  }

  recipients
}

fn not_on_crew(index: Int) -> error.Error {
  error.new(422, "Recipient {index + 1} isn't on the mission's crew.", code: "not_on_crew")
}

fn context(state: State, viewer: Viewer, anchors: Anchors, is_instruction: Bool) -> Context {
  Context { fleet: fleet.names(access.mission(state, viewer).fleet), anchors, is_instruction }
}

data InstructionList { instructions: List<Summary>, next: Text? }
InstructionList is Json { writes_null = true }

// A Bool would take other spellings too, such as `1`.
type TrueOrFalse = Text where it == "true" or it == "false", "has to be true or false"
data Filter is http.Query { outstanding: TrueOrFalse = "false" }

fn list(
  caller: SignedIn<Text>,
  request: Request,
  mission: Str,
  paging: Paging,
  filter: Filter,
) -> InstructionList {
  database.read(request, state => {
    viewer = access.viewer_for(state, caller, mission)
    page = if filter.outstanding == "true" {
      access.outstanding_ids(state, viewer, paging.from, paging.limit)
    } else {
      access.instruction_ids(state, viewer, paging.from, paging.limit)
    }

    InstructionList {
      instructions: page.items.map(
        id => views.summary(access.board(state, viewer, id, has_readbacks: false))
      ),
      next: page.next,
    }
  })
}

fn show(caller: SignedIn<Text>, request: Request, mission: Str, id: Str) -> InstructionView {
  database.read(request, state => {
    viewer = access.viewer_for(state, caller, mission)
    views.instruction(access.board(state, viewer, id, has_readbacks: true))
  })
}

data NewReadback is Json { text: ReadbackText }

// A readback that doesn't pass is saved too, since it's what the director most needs to see. It's
// judged inside the write, so that no amendment can come between the judging and the saving.
fn read_back(
  caller: SignedIn<Text>,
  request: Request,
  mission: Str,
  id: Str,
  new: NewReadback,
) -> Response {
  write(request, caller, (state, tx) => {
    viewer = access.writer_for(state, tx, mission)
    (told, said) = save_readback(edit state, viewer, id, new.text, tx.now)
    http.json_of(201, views.recipient(told, viewer.person(), said))
  })
}

// Judges and saves the viewer's readback. Returns it, with the instruction as it now stands.
pub fn save_readback(
  edit state: State,
  viewer: Viewer,
  id: Str,
  text: ReadbackText,
  now: Moment,
) -> (Instruction, Readback) {
  (mission, person) = (viewer.mission_id(), viewer.person())
  var told = access.instruction_to_read_back(state, viewer, id)
  anchors = Anchors { sent_at: now, posted_at: told.posted_at }
  reading = parser.parse(text, context(state, viewer, anchors, is_instruction: false))

  // A bare "roger" can't pass, and mustn't cost someone their agreement, so it isn't saved.
  if told.has_agreed(person.id) and reading.has_no_clause() {
    fail refusals.unrecognized(text, reading.problems)
  }

  findings = told.read_back(person.id, reading)
  attempt = next_attempt(state, viewer, id)
  said = Readback { text, sent_at: now, attempt, version: told.version(), findings }
  state.instructions.put((mission, id), Private(mission, told))
  state.readbacks.put((mission, id, person.id), Private(mission, said))
  (told, said)
}

fn next_attempt(state: State, viewer: Viewer, id: Str) -> Int {
  spec row = state.readbacks.row((viewer.mission_id(), id, viewer.person().id))

  // `State.rules` knows a new readback by its higher attempt, and its proof needs this.
  claim if row is none {
    result == 1
  } else {
    access.saved(row, viewer.mission_id()) is some(said) and result == said.attempt + 1
  }

  (access.readback(state, viewer, id, viewer.person().id)?.attempt else 0) + 1
}

data Amendment is Json { text: InstructionText }

// This is a change that amends just one clause, but its refusals are shorter.
fn amend(
  caller: SignedIn<Text>,
  request: Request,
  mission: Str,
  id: Str,
  number: Int,
  new: Amendment,
) -> Response {
  write(request, caller, (state, tx) => {
    // The clause that was asked for gets the director's text, and nothing else is asked for.
    claim before changes.read(asked, _, _, _) {
      asked.amend == [Rewording { clause: number, text: new.text }]
        and asked.cancel.is_empty()
        and asked.add is none
    }

    rewording = NewChange { amend: [Rewording { clause: number, text: new.text }], add: none }
    save_change(edit state, tx, mission, id, rewording, only_clause: number) catch BadWording(bad) {
      bad.reply_to_put(number)
    }
  })
}

fn change(
  caller: SignedIn<Text>,
  request: Request,
  mission: Str,
  id: Str,
  new: NewChange,
) -> Response {
  write(request, caller, (state, tx) => {
    claim before changes.read(asked, _, _, _) { asked == new }

    save_change(edit state, tx, mission, id, new)
  })
}

// All of a change is saved in the instruction's one row, so nobody can see or confirm part of it.
// If it rewords just one clause, `only_clause` saves comparing the others with each other.
fn save_change(
  edit state: State,
  tx: Tx,
  mission: Str,
  id: Str,
  new: NewChange,
  only_clause: Int? = none,
) -> Response {
  // What's applied is what was read from the request, as a director's text that's sent now.
  claim before Instruction.apply(_, applied) {
    last changes.read(asked, _, used, _) returned made
      and asked == new
      and used.is_instruction
      and used.anchors.sent_at == tx.now
      and identical(applied, made)
  }

  director = access.director_for(state, tx, mission)
  var told = access.instruction(state, director, id)
  anchors = Anchors { sent_at: tx.now, posted_at: told.posted_at }
  directing = context(state, director, anchors, is_instruction: true)
  told.apply(changes.read(new, told, directing, director.person().name))
  changes.check_no_repeats(told, only_clause)
  state.instructions.put((mission, id), Private(mission, told))

  // With everyone's readbacks, this reply could be large enough to hold up other writers.
  http.json_of(200, views.summary(access.board(state, director, id, has_readbacks: false)))
}
