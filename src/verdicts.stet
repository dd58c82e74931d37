// Proves that the verdict which is saved is the right one for the text which is saved. Nothing
// calls this code.
import ./access { saved, Viewer }
import ./fleet
import ./messages
import ./parser { Context }
import ./state { ReadbackText, State }
import ./times { Anchors }

// A recipient's readback is read with their mission's spacecraft. It's turned away, with nothing
// saved, just if they have agreed and it has no clause. Any other is set against the instruction as
// it stood, and they then count as agreed just if it restated what was due. If it said anything
// wrong or unreadable, all of the clauses are due next time.
pub fn saved_verdict_is_right(
  edit state: State,
  viewer: Viewer,
  id: Str,
  text: ReadbackText,
  now: Moment,
) -> ProofOnly<Bool> fails nothing {
  claim result

  (mission_id, member_id) = (viewer.mission_id(), viewer.person().id)
  was = access.instruction_to_read_back(state, viewer, id) catch _ { return proof_only(true) }
  reading = parser.parse(text, Context {
    fleet: fleet.names(access.mission(state, viewer).fleet),
    anchors: Anchors { sent_at: now, posted_at: was.posted_at },
    is_instruction: false,
  })

  is_idle = was.has_agreed(member_id) and reading.has_no_clause()
  before = copy state
  _ = messages.save_readback(edit state, viewer, id, text, now) catch _ {
    return proof_only(is_idle and identical(state, before))
  }

  proof_only(
    not is_idle
      and saved(state.readbacks.row((mission_id, id, member_id)), mission_id) is some(said)
      and saved(state.instructions.row((mission_id, id)), mission_id) is some(told)
      and said.text == text
      and said.sent_at == now
      and said.findings == was.judge(member_id, reading)
      and told.has_agreed(member_id) == was.accepts(member_id, reading)
      and (was.is_all_right(reading)
        or reading.has_no_clause()
        or every clause in told.clauses { not clause.confirmed_by.has(member_id) })
  )
}
