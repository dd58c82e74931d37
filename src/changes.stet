// Checks and reads a director's request to change an instruction.
import error
import json { Json }
import ./instruction { Cancellation, Change, Edit, Instruction }

// Clauses are numbered from 1 here.
pub data NewChange is Json { cancel: List<Int> = [] }

// Fails with the first refusal that applies.
pub fn read(new: NewChange, told: Instruction, author: Str, now: Moment) -> Change {
  numbers = new.cancel
  if numbers.is_empty() { fail error.bad_request("There's nothing to change.") }
  if Set.of(numbers).size < numbers.size { fail error.bad_request("A clause is named twice.") }
  check_changeable(told, numbers)

  var edits = Map<Int, Edit>()
  for number in new.cancel {
    edits[number - 1] = :cancel(Cancellation { author, made_at: now })
  }

  Change { edits }
}

// Fails unless each number is that of a live clause.
pub fn check_changeable(told: Instruction, numbers: [Int]) {
  if not numbers.all(number => 1 <= number <= told.clauses.size) {
    fail error.new(404, "There's no such clause.", code: "not_found")
  }

  if told.is_cancelled() {
    fail error.conflict("The instruction has been cancelled.", code: "already_cancelled")
  }

  if numbers.first_where(each => told.clauses[each - 1].is_cancelled()) is some(number) {
    fail error.conflict("Clause {number} has been cancelled.", code: "already_cancelled")
  }
}
