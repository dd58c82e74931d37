// An instruction, and who has confirmed each of its clauses.
import server/store
import ./compare { agree, agree_but_for_cancellation, Finding }
import ./grammar
import ./parser { Reading }
import ./row_rules
import ./statement { Statement }

pub data Person { id: Text, name: Text }

// One wording of a clause. Relative times in `text` counted from `written_at`.
pub data Draft { text: Text, statement: Statement, author: Text, written_at: Moment }

// `text` is all that the statement was read from, and the draft keeps just its own clause.
pub fn Draft.new(statement: Statement, text: Str, author: Str, written_at: Moment) -> Draft {
  Draft { text: statement.span.of(text), statement, author, written_at }
}

pub data Cancellation { author: Text, made_at: Moment }

// The confirmations are kept with the wording that they confirm, so they go when it does.
pub data Clause {
  draft: Draft,
  revision: Int = 1,
  confirmed_by: Set<Text> = Set(),
  cancellation: Cancellation? = none,
}

pub fn Clause.is_cancelled(self) -> Bool { @cancellation is not none }

// What a recipient has to restate: the director's words, and whether they've been called off.
pub fn Clause.statement(self) -> Statement {
  Statement { ..@draft.statement, is_cancelled: @is_cancelled() }
}

pub type Instruction {
  pub readonly author: Person,
  pub readonly posted_at: Moment,
  pub readonly recipients: List<Person>,
  pub readonly clauses: List<Clause>,
}
  claim @clauses.size > 0

pub Instruction is store.Row

pub fn Instruction.new(
  author: Person,
  posted_at: Moment,
  recipients: [Person],
  drafts: [Draft],
) -> Instruction {
  require drafts.size > 0
  proved require every draft in drafts { grammar.is_timely(draft.statement, posted_at) }
  claim every clause in result.clauses { clause.confirmed_by.is_empty() }
  claim result.clauses.map(clause => clause.draft) == drafts
  claim result.recipients == recipients

  Instruction { author, posted_at, recipients, clauses: drafts.map(draft => Clause { draft }) }
}

pub fn Instruction.is_for(self, member_id: Str) -> Bool {
  // The claims about who may see or answer an instruction all rest on this one.
  claim result == any person in @recipients { person.id == member_id }

  @recipients.any(person => person.id == member_id)
}

pub fn Instruction.has_agreed(self, member_id: Str) -> Bool {
  claim result == every clause in @clauses { clause.confirmed_by.has(member_id) }

  @clauses.all(clause => clause.confirmed_by.has(member_id))
}

pub fn Instruction.is_cancelled(self) -> Bool {
  claim result == every clause in @clauses { clause.cancellation is not none }

  @clauses.all(clause => clause.is_cancelled())
}

// A copy that has nobody's confirmations but that member's.
pub fn Instruction.as_seen_by(self, member_id: Str) -> Instruction {
  claim result.has_agreed(member_id) == @has_agreed(member_id)

  Instruction { ..copy self, clauses: @clauses.map(clause => clause.as_seen_by(member_id)) }
}

fn Clause.as_seen_by(self, member_id: Str) -> Clause {
  var confirmed_by = Set<Text>()
  if @confirmed_by.has(member_id) { confirmed_by.add(member_id) }
  Clause { draft: @draft, revision: @revision, confirmed_by, cancellation: @cancellation }
}

// This goes up with each amendment or change.
pub fn Instruction.version(self) -> Int { @clauses.sum(clause => clause.revision) }

// The positions of the clauses that a readback answers for: those that the member hasn't confirmed,
// or all of them if they choose to read back again.
fn Instruction.due(self, member_id: Str) -> List<Int> {
  claim every at in 0..@clauses.size {
    result.has(at) == (@has_agreed(member_id) or not @clauses[at].confirmed_by.has(member_id))
  }

  is_repeat = @has_agreed(member_id)
  List
    .filled_by(@clauses.size, at => at)
    .filter(at => is_repeat or not @clauses[at].confirmed_by.has(member_id))
}

// A readback with no findings confirms the instruction. Any other confirms nothing, and takes back
// all of the member's confirmations, unless it only left whole clauses out or had no clause.
pub fn Instruction.read_back(edit self, member_id: Str, readback: Reading) -> List<Finding> {
  // That could neither pass nor cost the agreement, so the caller has to turn it away.
  proved require not (@has_agreed(member_id) and readback.has_no_clause())

  // It passes just if it's right and complete, and its writer has agreed just if it passes.
  claim result == (old self).judge(member_id, readback)
  claim result.is_empty() == (old self).accepts(member_id, readback)
  claim @has_agreed(member_id) == result.is_empty()

  // A clause is only confirmed by a readback that passes and restates it, as cancelled if it's
  // cancelled and as live if it's live.
  claim result.is_empty() or not row_rules.gains_confirmation(old self, self, member_id)
  claim every at, was in old @clauses {
    if @clauses[at].confirmed_by.has(member_id) and not was.confirmed_by.has(member_id) {
      any heard in readback.statements {
        heard.is_cancelled == (was.cancellation is not none)
          and agree_but_for_cancellation(was.draft.statement, heard)
      }
    }
  }

  // Saying only right things costs no confirmation, and courtesies alone neither cost nor gain one.
  // Whoever says anything wrong or unreadable has to restate every clause.
  claim if (old self).is_all_right(readback) {
    every at, was in old @clauses {
      if was.confirmed_by.has(member_id) { @clauses[at].confirmed_by.has(member_id) }
    }
  }

  claim if readback.has_no_clause() {
    every at, was in old @clauses {
      @clauses[at].confirmed_by.has(member_id) == was.confirmed_by.has(member_id)
    }
  }

  claim if not (old self).is_all_right(readback) and not readback.has_no_clause() {
    every clause in @clauses { not clause.confirmed_by.has(member_id) }
  }

  // It touches nothing but confirmations. The proofs of `State.rules` need it in these terms.
  claim row_rules.keeps_heading(old self, self) and every is_director: Bool {
    row_rules.revises_fairly(old self, self, is_director)
      and row_rules.adds_fairly(old self, self, is_director)
  }

  // Other members are left alone. `State.rules` needs the first form, and privacy.stet the second.
  claim row_rules.leaves_others_alone(old self, self, member_id)
  claim every other: Text {
    if other != member_id {
      identical(@as_seen_by(other), (old self).as_seen_by(other))
        and @has_agreed(other) == (old self).has_agreed(other)
    }
  }

  due = @due(member_id)
  found = compare.findings(@clauses.map(clause => clause.statement()), due, readback)
  has_no_slip = found.all(finding => finding.fault is :missing(:clause, _))

  // Someone who has agreed may leave whole clauses out, if nothing else is wrong.
  if @has_agreed(member_id) and has_no_slip { return [] }

  if found.is_empty() {
    for edit clause in @clauses { clause.confirmed_by.add(member_id) }
  } else if not has_no_slip and not readback.has_no_clause() {
    // Which clause a slip was made in is only a guess.
    for edit clause in @clauses { _ = clause.confirmed_by.swap_remove(member_id) }
  }

  found
}

// The findings for a readback. `compare.findings` says what's true of them.
pub spec fn Instruction.judge(self, member_id: Str, readback: Reading) -> [Finding] {
  opaque

  if @accepts(member_id, readback) { return [] }
  compare.findings(@clauses.map(clause => clause.statement()), @due(member_id), readback)
}

// All of the readback was understood, and each of its statements restates a clause.
pub spec fn Instruction.is_all_right(self, readback: Reading) -> Bool {
  opaque

  readback.problems.size == 0
    and (every heard in readback.statements {
      any clause in @clauses { agree(clause.statement(), heard) }
    })
}

pub spec fn Instruction.accepts(self, member_id: Str, readback: Reading) -> Bool {
  @is_all_right(readback)
    and (every clause in @clauses {
      if not clause.confirmed_by.has(member_id) {
        any heard in readback.statements { agree(clause.statement(), heard) }
      }
    })
}

// Rewords one clause. Even if it means what it did before, everyone has to read it back again.
pub fn Instruction.amend(edit self, at: Int, take draft: Draft) {
  require 0 <= at < @clauses.size and not @clauses[at].is_cancelled()
  proved require grammar.is_timely(draft.statement, draft.written_at)
  claim @clauses.size == (old @clauses).size and @clauses[at].draft == old draft
  claim @clauses[at].confirmed_by.is_empty() and @clauses[at].cancellation is none
  claim @clauses[at].revision == (old @clauses)[at].revision + 1
  claim every member_id: Text { not @has_agreed(member_id) }
  claim every other in 0..@clauses.size {
    if other != at { identical(@clauses[other], (old @clauses)[other]) }
  }

  @clauses[at] = Clause { draft, revision: @clauses[at].revision + 1, cancellation: none }
}

pub type Edit = cancel(Cancellation) | amend(Draft)

// What a director does in one step. `edits` is by the position of the clause.
pub data Change { edits: Map<Int, Edit>, additions: List<Draft> = [] }

// Whether each new wording's times made sense when it was written.
pub spec fn Change.is_timely(self) -> Bool {
  (every draft in @additions { grammar.is_timely(draft.statement, draft.written_at) })
    and every _, step in @edits {
      if step is :amend(draft) { grammar.is_timely(draft.statement, draft.written_at) }
    }
}

// Everyone has to read back each clause that the change touches.
pub fn Instruction.apply(edit self, change: Change) {
  require not @is_cancelled()
  require every at, _ in change.edits {
    0 <= at < @clauses.size and not @clauses[at].is_cancelled()
  }

  proved require change.is_timely()
  claim @clauses.size == (old @clauses).size + change.additions.size
  claim every at, was in old @clauses { follows(@clauses[at], was, change.edits.get(at)) }
  claim every index, draft in change.additions {
    added = @clauses[(old @clauses).size + index]
    added.draft == draft and added.cancellation is none and added.confirmed_by.is_empty()
  }

  // Nobody is left agreeing to a plan that has changed.
  claim if change.additions.size > 0 or any at: Int { change.edits.has(at) } {
    every member_id: Text { not @has_agreed(member_id) }
  }

  // These put the above in the terms of `State.rules`, whose proofs need them.
  claim row_rules.keeps_heading(old self, self)
  claim row_rules.revises_fairly(old self, self, is_director: true)
  claim row_rules.adds_fairly(old self, self, is_director: true)
  claim every member_id: Text {
    row_rules.leaves_others_alone(old self, self, member_id)
      and not row_rules.gains_confirmation(old self, self, member_id)
  }

  for at, step in change.edits {
    invariant @clauses.size == (old @clauses).size
    invariant every other, was in old @clauses {
      follows(@clauses[other], was, if _rest.has(other) { none } else { change.edits.get(other) })
    }

    match step {
      :cancel(cancellation) => @clauses[at] = @clauses[at].cancelled(cancellation)
      :amend(draft) => @amend(at, draft)
    }
  }

  @clauses.append(change.additions.map(draft => Clause { draft }))
}

// Whether `now` is what that edit makes of a clause. With no edit, it keeps its confirmations too.
spec fn follows(now: Clause, was: Clause, step: Edit?) -> Bool {
  is_due_again = now.revision == was.revision + 1 and now.confirmed_by.is_empty()
  match step {
    none => identical(now, was)
    some(:cancel(made)) => is_due_again and now.draft == was.draft and now.cancellation == made
    some(:amend(draft)) => is_due_again and now.draft == draft and now.cancellation is none
  }
}

fn Clause.cancelled(self, cancellation: Cancellation) -> Clause {
  Clause { draft: @draft, revision: @revision + 1, cancellation }
}

// Where a recipient stands. The last three are about their latest readback, worst first.
pub type Status = agreed | waiting | amended | differs | unrecognized | incomplete

// `latest` is the findings of the member's latest readback, if they've sent one.
pub fn Instruction.status(self, member_id: Str, latest: [Finding]?) -> Status {
  claim (result is :agreed) == @has_agreed(member_id)
  claim (result is :waiting) == (not @has_agreed(member_id) and latest is none)

  // Someone who said a wrong thing is never shown as having only left something out.
  claim if not @has_agreed(member_id) and latest is some(all) and not all.is_empty() {
    (result is :incomplete) == every finding in all { finding.fault is :missing(_, _) }
  }

  if @has_agreed(member_id) { return :agreed }
  found = latest else return :waiting
  if found.is_empty() { return :amended }
  if found.any(finding => finding.fault is :different(_, _, _, _) | :extra(_, _, _)) {
    return :differs
  }

  if found.any(finding => finding.fault is :unrecognized(_)) { return :unrecognized }
  :incomplete
}
