// Proves that what an operator may know of an instruction doesn't depend on anyone else's readback.
// Nothing calls this code.
import error
import ./access { Board, Viewer }
import ./messages
import ./state { ReadbackText, State }

type Outcome = shown(Board) | refused(error.Error)

fn ask(state: State, viewer: Viewer, id: Str, has_readbacks: Bool) -> Outcome {
  :shown(access.board(state, viewer, id, has_readbacks) catch refusal { return :refused(refusal) })
}

// Whatever another member reads back, and whichever instruction the operator asks for, they get the
// same board or the same refusal.
pub fn readback_is_hidden(
  edit state: State,
  operator: Viewer,
  asked_id: Str,
  has_readbacks: Bool,
  writer: Viewer,
  id: Str,
  text: ReadbackText,
  now: Moment,
) -> ProofOnly<Bool> fails nothing {
  claim result

  if operator.role() is :director or operator.person().id == writer.person().id {
    return proof_only(true)
  }

  before = ask(state, operator, asked_id, has_readbacks)
  _ = messages.save_readback(edit state, writer, id, text, now) catch _ {}
  after = ask(state, operator, asked_id, has_readbacks)
  proof_only(identical(before, after))
}
