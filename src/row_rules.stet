// What a write may do to a saved instruction's row. `State.rules` asks these of every write.
import ./instruction { Clause, Instruction }

pub fn keeps_heading(before: Instruction, after: Instruction) -> Bool {
  after.author == before.author
    and after.posted_at == before.posted_at
    and after.recipients == before.recipients
    and after.clauses.size >= before.clauses.size
}

// Only a director adds clauses, to an instruction that's still live, and nobody has confirmed them.
pub fn adds_fairly(before: Instruction, after: Instruction, is_director: Bool) -> Bool {
  every at in before.clauses.size..after.clauses.size {
    is_director and not before.is_cancelled() and after.clauses[at].confirmed_by.is_empty()
  }
}

// The next three compare the clauses that both have, since the two above see to the rest.
pub fn revises_fairly(before: Instruction, after: Instruction, is_director: Bool) -> Bool {
  every at in 0..min(before.clauses.size, after.clauses.size) {
    (was, now) = (before.clauses[at], after.clauses[at])
    (now.draft == was.draft
        and now.revision == was.revision
        and now.cancellation == was.cancellation)
      or (is_director and is_fair_revision(was, now))
  }
}

// A live clause is reworded or cancelled, but not both, and then nobody has confirmed it.
fn is_fair_revision(was: Clause, now: Clause) -> Bool {
  not was.is_cancelled()
    and (not now.is_cancelled() or now.draft == was.draft)
    and now.revision > was.revision
    and now.confirmed_by.is_empty()
}

// Only a new revision takes away another member's confirmation, and nothing gives them one.
pub fn leaves_others_alone(before: Instruction, after: Instruction, member_id: Str) -> Bool {
  every at in 0..min(before.clauses.size, after.clauses.size) {
    (was, now) = (before.clauses[at], after.clauses[at])
    now.confirmed_by.all(id => id == member_id or was.confirmed_by.has(id))
      and (now.revision != was.revision
        or was.confirmed_by.all(id => id == member_id or now.confirmed_by.has(id)))
  }
}

pub fn gains_confirmation(before: Instruction, after: Instruction, member_id: Str) -> Bool {
  any at in 0..min(before.clauses.size, after.clauses.size) {
    after.clauses[at].confirmed_by.has(member_id)
      and not before.clauses[at].confirmed_by.has(member_id)
  }
}
