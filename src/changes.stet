// Checks and reads a director's request to change an instruction, or to amend one clause.
import error
import json { Json }
import ./compare
import ./instruction { Cancellation, Change, Draft, Edit, Instruction }
import ./parser { Context, Reading }
import ./refusals { BadText, BadWording }
import ./state { InstructionText }

// Clauses are numbered from 1 here.
pub data NewChange is Json {
  cancel: List<Int> = [],
  amend: List<Rewording> = [],
  add: InstructionText?,
}

pub data Rewording is Json { clause: Int, text: InstructionText }

// Fails with the first refusal that applies.
pub fn read(new: NewChange, told: Instruction, context: Context, author: Str) -> Change {
  spec written_at = context.anchors.sent_at

  // It does all that was asked, and all of each text was understood.
  claim if succeeds {
    every number in new.cancel {
      result.edits.get(number - 1) is some(:cancel(made))
        and made.author == author
        and made.made_at == written_at
    }
  }

  claim if succeeds {
    every rewording in new.amend {
      parsed = parser.parse(rewording.text, context)
      result.edits.get(rewording.clause - 1) is some(:amend(draft))
        and parsed.problems.is_empty()
        and parsed.statements == [draft.statement]
        and draft.written_at == written_at
    }
  }

  claim if succeeds and new.add is some(text) {
    parsed = parser.parse(text, context)
    parsed.problems.is_empty()
      and result.additions.map(draft => draft.statement) == parsed.statements
      and every draft in result.additions { draft.written_at == written_at }
  }

  // It does nothing else.
  claim if succeeds {
    (new.add is not none or result.additions.is_empty()) and every at, _ in result.edits {
      new.cancel.has(at + 1) or any rewording in new.amend { rewording.clause == at + 1 }
    }
  }

  claim if succeeds and context.is_instruction { result.is_timely() }

  numbers = new.cancel + new.amend.map(each => each.clause)
  if numbers.is_empty() and new.add is none { fail error.bad_request("There's nothing to change.") }
  if Set.of(numbers).size < numbers.size { fail error.bad_request("A clause is named twice.") }
  check_changeable(told, numbers)

  readings = new.amend.map(each => parser.parse(each.text, context))
  var bad = List<BadText>()
  for index, Rewording { clause, text } in new.amend {
    invariant bad.is_empty() == every done in 0..index { readings[done].problems.is_empty() }

    problems = readings[index].problems
    if not problems.is_empty() { bad.push(BadText { clause, text, problems }) }
  }

  now = context.anchors.sent_at
  var additions = List<Draft>()
  if new.add is some(text) {
    Reading { statements, problems } = parser.parse(text, context)
    if not problems.is_empty() { bad.push(BadText { clause: none, text, problems }) }
    additions = statements.map(statement => Draft(statement, text, author, now))
  }

  if not bad.is_empty() { fail BadWording.unrecognized(bad) }

  var edits = Map<Int, Edit>()
  for number in new.cancel {
    edits[number - 1] = :cancel(Cancellation { author, made_at: now })
  }

  for index, rewording in new.amend {
    invariant every done in 0..index {
      edits.get(new.amend[done].clause - 1) is some(:amend(draft))
        and readings[done].statements == [draft.statement]
        and draft.written_at == now
    }

    [statement] = readings[index].statements else fail BadWording.not_one_clause(rewording)
    edits[rewording.clause - 1] = :amend(Draft(statement, rewording.text, author, now))
  }

  Change { edits, additions }
}

// Fails unless each number is that of a live clause.
fn check_changeable(told: Instruction, numbers: [Int]) {
  if not numbers.all(number => 1 <= number <= told.clauses.size) {
    fail error.new(404, "There's no such clause.", code: "not_found")
  }

  if told.is_cancelled() {
    fail error.conflict("The instruction has been cancelled.", code: "already_cancelled")
  }

  if numbers.first_where(each => told.clauses[each - 1].is_cancelled()) is some(number) {
    fail error.conflict("Clause {number} has been cancelled.", code: "already_cancelled")
  }
}

// A readback may not repeat itself, so it couldn't restate two clauses that say the same. Drafts
// are compared, so that a plan can't both call a step off and order it. Given a number, this
// looks only at the pairs that have that clause.
pub fn check_no_repeats(told: Instruction, only_clause: Int?) {
  claim succeeds == every later, clause in told.clauses {
    every earlier in 0..later {
      if only_clause is none or only_clause == earlier + 1 or only_clause == later + 1 {
        not compare.agree(told.clauses[earlier].draft.statement, clause.draft.statement)
      }
    }
  }

  for later, clause in told.clauses {
    for earlier in 0..later {
      if only_clause is some(number) and number != earlier + 1 and number != later + 1 { continue }
      if told.clauses[earlier].draft.statement.means_same(clause.draft.statement) {
        fail BadWording.repeated(earlier: earlier + 1, later: later + 1)
      }
    }
  }
}
