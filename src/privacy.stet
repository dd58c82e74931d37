// Proves that what an operator may know of an instruction doesn't depend on anyone else's readback.
// Nothing calls this code.
import error
import ./access { Board, Viewer }
import ./messages
import ./state { ReadbackText, State }

type Outcome = shown(Board) | refused(error.Error)

fn ask(state: State, viewer: Viewer, id: Str, has_readbacks: Bool) -> Outcome {
  :shown(access.board(state, viewer, id, has_readbacks) catch refusal { return :refused(refusal) })
}

// Whatever another member reads back, and whichever instruction the operator asks for, they get the
// same board or the same refusal.
pub fn readback_is_hidden(
  edit state: State,
  operator: Viewer,
  asked_id: Str,
  has_readbacks: Bool,
  writer: Viewer,
  id: Str,
  text: ReadbackText,
  now: Moment,
) -> ProofOnly<Bool> fails nothing {
  claim result

  if operator.role() is :director or operator.person().id == writer.person().id {
    return proof_only(true)
  }

  before = ask(state, operator, asked_id, has_readbacks)
  _ = messages.save_readback(edit state, writer, id, text, now) catch _ {}
  after = ask(state, operator, asked_id, has_readbacks)
  proof_only(identical(before, after))
}

// Nor does that readback put any instruction in the operator's outstanding list, or take one out.
pub fn outstanding_list_hides_readback(
  edit state: State,
  operator: Viewer,
  asked_id: Str,
  writer: Viewer,
  id: Str,
  text: ReadbackText,
  now: Moment,
) -> ProofOnly<Bool> fails nothing {
  claim result

  if operator.role() is :director or operator.person().id == writer.person().id {
    return proof_only(true)
  }

  before = copy state
  _ = messages.save_readback(edit state, writer, id, text, now) catch _ {}
  key = (operator.mission_id(), asked_id)

  // The row is untouched, or it says what it did of the operator.
  spec member_id = operator.person().id
  prove identical(state.instructions.row(key), before.instructions.row(key))
    or (access.saved(before.instructions.row(key), key.0) is some(was)
      and access.saved(state.instructions.row(key), key.0) is some(told)
      and told.is_for(member_id) == was.is_for(member_id)
      and told.has_agreed(member_id) == was.has_agreed(member_id))

  (earlier, later) = (access.outstanding(before, operator), access.outstanding(state, operator))
  proof_only(earlier.rows_left().has(key) == later.rows_left().has(key))
}
