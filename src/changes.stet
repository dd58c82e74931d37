// Checks and reads a director's request to change an instruction.
import error
import json { Json }
import ./instruction { Cancellation, Change, Draft, Edit, Instruction }
import ./parser { Context, Reading }
import ./state { InstructionText }
import ./words { Problem }

// Clauses are numbered from 1 here.
pub data NewChange is Json {
  cancel: List<Int> = [],
  amend: List<Rewording> = [],
  add: InstructionText?,
}

pub data Rewording is Json { clause: Int, text: InstructionText }

// Why a change's texts were refused.
pub type BadWording = unrecognized(List<BadText>) | not_one_clause(Rewording)
pub data BadText { clause: Int?, text: Text, problems: List<Problem> }

// Fails with the first refusal that applies.
pub fn read(new: NewChange, told: Instruction, context: Context, author: Str) -> Change {
  numbers = new.cancel + new.amend.map(each => each.clause)
  if numbers.is_empty() and new.add is none { fail error.bad_request("There's nothing to change.") }
  if Set.of(numbers).size < numbers.size { fail error.bad_request("A clause is named twice.") }
  check_changeable(told, numbers)

  readings = new.amend.map(each => parser.parse(each.text, context))
  var bad = List<BadText>()
  for index, Rewording { clause, text } in new.amend {
    problems = readings[index].problems
    if not problems.is_empty() { bad.push(BadText { clause, text, problems }) }
  }

  now = context.anchors.sent_at
  var additions = List<Draft>()
  if new.add is some(text) {
    Reading { statements, problems } = parser.parse(text, context)
    if not problems.is_empty() { bad.push(BadText { clause: none, text, problems }) }
    additions = statements.map(statement => Draft(statement, text, author, now))
  }

  if not bad.is_empty() { fail BadWording.unrecognized(bad) }

  var edits = Map<Int, Edit>()
  for number in new.cancel {
    edits[number - 1] = :cancel(Cancellation { author, made_at: now })
  }

  for index, rewording in new.amend {
    [statement] = readings[index].statements else fail BadWording.not_one_clause(rewording)
    edits[rewording.clause - 1] = :amend(Draft(statement, rewording.text, author, now))
  }

  Change { edits, additions }
}

// Fails unless each number is that of a live clause.
pub fn check_changeable(told: Instruction, numbers: [Int]) {
  if not numbers.all(number => 1 <= number <= told.clauses.size) {
    fail error.new(404, "There's no such clause.", code: "not_found")
  }

  if told.is_cancelled() {
    fail error.conflict("The instruction has been cancelled.", code: "already_cancelled")
  }

  if numbers.first_where(each => told.clauses[each - 1].is_cancelled()) is some(number) {
    fail error.conflict("Clause {number} has been cancelled.", code: "already_cancelled")
  }
}

// A readback may not repeat itself, so it couldn't restate two clauses that say the same. Drafts
// are compared, so that a plan can't both call a step off and order it.
pub fn check_no_repeats(told: Instruction) {
  for later, clause in told.clauses {
    said = clause.draft.statement
    if told.clauses[..later].find_where(each => each.draft.statement.means_same(said)) is some(at) {
      fail error.conflict(
        "Clauses {at + 1} and {later + 1} would say the same.",
        code: "repeated_clause",
      )
    }
  }
}
