// What it means for findings to be right. These are the terms of the claims in compare.stet, and
// none of them runs.
import ./compare { agree, Fault, Finding }
import ./parser { Reading }
import ./statement { are_distinct, Aspect, Detail, Statement }

// One way in which what was heard can differ from what was told.
pub type Difference =
  | spacecraft
  | action
  | prohibition
  | cancellation
  | lacks(Detail)
  | adds(Detail)

spec fn gives(statement: Statement, wanted: Detail) -> Bool {
  any detail in statement.details {
    detail.aspect == wanted.aspect and detail.value == wanted.value
  }
}

pub spec fn differ_in(told: Statement, heard: Statement, difference: Difference) -> Bool {
  match difference {
    :spacecraft => told.spacecraft != heard.spacecraft
    :action => told.action != heard.action
    :prohibition => told.is_prohibited != heard.is_prohibited
    :cancellation => told.is_cancelled != heard.is_cancelled
    :lacks(detail) => told.details.has(detail) and not gives(heard, detail)
    :adds(detail) => heard.details.has(detail) and not gives(told, detail)
  }
}

// Whether the fault is about that difference, and quotes the right words and place.
pub spec fn describes(
  fault: Fault,
  told: Statement,
  heard: Statement,
  difference: Difference,
) -> Bool {
  match (difference, fault) {
    (:spacecraft, :different(:spacecraft, expected, said, span)) =>
      expected == told.spacecraft and said == heard.spacecraft and span == heard.spacecraft_span
    (:action, :different(:action, expected, said, span)) =>
      expected == told.action.title() and said == heard.action.title() and span == heard.action_span
    (:prohibition, :different(:prohibition, expected, said, span)) =>
      expected == told.command() and said == heard.command() and span == heard.action_span
    (:cancellation, :different(:cancellation, expected, said, span)) => expected
        == told.full_command()
      and said == heard.full_command()
      and span == (heard.cancel_span else heard.action_span)
    (
      :lacks(detail),
      :missing(:detail(aspect), expected) | :different(:detail(aspect), expected, _, _),
    ) => aspect == detail.aspect and expected == detail.wording
    (:adds(detail), :extra(:detail(aspect), said, span)) =>
      aspect == detail.aspect and said == detail.wording and span == detail.span
    (:adds(detail), :different(:detail(aspect), _, said, span)) =>
      aspect.title() == detail.aspect.title() and said == detail.wording and span == detail.span
    else => false
  }
}

spec fn shows(fault: Fault, told: Statement, heard: Statement, difference: Difference) -> Bool {
  differ_in(told, heard, difference) and describes(fault, told, heard, difference)
}

// Whether all that the fault says of the two statements is so.
pub spec fn is_true_of(fault: Fault, told: Statement, heard: Statement) -> Bool {
  is_lacking = any detail in told.details { shows(fault, told, heard, :lacks(detail)) }
  is_added = any detail in heard.details { shows(fault, told, heard, :adds(detail)) }
  match fault {
    :different(:spacecraft, _, _, _) => shows(fault, told, heard, :spacecraft)
    :different(:action, _, _, _) => shows(fault, told, heard, :action)
    :different(:prohibition, _, _, _) => shows(fault, told, heard, :prohibition)
    :different(:cancellation, _, _, _) => shows(fault, told, heard, :cancellation)
    :different(_, _, _, _) => is_lacking and is_added
    // A wrong value isn't passed off as a gap. The parser's statements have distinct details.
    :missing(:detail(aspect), _) =>
      is_lacking and not (are_distinct(told.details) and mentions(heard, aspect))
    :extra(:detail(aspect), _, _) =>
      is_added and not (are_distinct(heard.details) and mentions(told, aspect))
    else => false
  }
}

pub spec fn mentions(statement: Statement, aspect: Aspect) -> Bool {
  any detail in statement.details { detail.aspect == aspect }
}

// A stray is a statement that agrees with no clause.
pub spec fn is_stray(heard: Statement, clauses: [Statement]) -> Bool {
  every told in clauses { not agree(told, heard) }
}

pub spec fn is_unsaid(told: Statement, statements: [Statement]) -> Bool {
  every heard in statements { not agree(told, heard) }
}

pub spec fn are_related(told: Statement, heard: Statement) -> Bool {
  told.spacecraft == heard.spacecraft or told.action == heard.action
}

pub spec fn are_alike(told: Statement, heard: Statement) -> Bool {
  told.spacecraft == heard.spacecraft and told.action == heard.action
}

pub spec fn calls_extra(finding: Finding, heard: Statement) -> Bool {
  finding.clause is none
    and finding.fault is :extra(:clause, said, span)
    and said == heard.wording()
    and span == heard.span
}

pub spec fn calls_missing(finding: Finding, at: Int, told: Statement) -> Bool {
  finding.clause == at
    and finding.fault is :missing(:clause, expected)
    and expected == told.wording()
}

// Whether the finding is true of that stray, and of any clause that it names.
pub spec fn is_true_of_stray(
  finding: Finding,
  clauses: [Statement],
  statements: [Statement],
  heard: Statement,
) -> Bool {
  at = finding.clause else return calls_extra(finding, heard)
  told = clauses.get(at) else return false
  is_unsaid(told, statements)
    and are_related(told, heard)
    and is_true_of(finding.fault, told, heard)
}

pub spec fn is_true(finding: Finding, clauses: [Statement], due: [Int], readback: Reading) -> Bool {
  match (finding.clause, finding.fault) {
    (none, :unrecognized(problem)) => readback.problems.has(problem)
    (some(at), :missing(:clause, _)) => clauses.get(at) is some(told)
      and due.has(at)
      and not readback.is_cut_short()
      and is_unsaid(told, readback.statements)
      and calls_missing(finding, at, told)
    else => any heard in readback.statements {
      is_stray(heard, clauses) and is_true_of_stray(finding, clauses, readback.statements, heard)
    }
  }
}

// Whether each way in which they differ has a finding, under the clause at that position.
pub spec fn sets_against(found: [Finding], at: Int, told: Statement, heard: Statement) -> Bool {
  every difference: Difference {
    if differ_in(told, heard, difference) {
      any finding in found {
        finding.clause == at and describes(finding.fault, told, heard, difference)
      }
    }
  }
}

// Each problem is reported. Each stray is set against a clause or called extra, and each clause
// that's due and unsaid is set against a stray or called missing, if the whole text was read.
pub spec fn are_complete(
  found: [Finding],
  clauses: [Statement],
  due: [Int],
  readback: Reading,
) -> Bool {
  Reading { statements, problems } = readback
  (every problem in problems {
    any finding in found { finding.fault == :unrecognized(problem) }
  })
    and (every heard in statements {
      if is_stray(heard, clauses) {
        (any finding in found { calls_extra(finding, heard) }) or any at, told in clauses {
          is_unsaid(told, statements) and sets_against(found, at, told, heard)
        }
      }
    })
    and (every at, told in clauses {
      if not readback.is_cut_short() and due.has(at) and is_unsaid(told, statements) {
        (any finding in found { calls_missing(finding, at, told) }) or any heard in statements {
          is_stray(heard, clauses) and sets_against(found, at, told, heard)
        }
      }
    })
}

// Whether `heard` can only be a wrong version of `told`, the clause at that position. It's a stray
// with that unsaid clause's spacecraft and action, and neither of them has a second such match.
spec fn misstates(
  heard: Statement,
  statements: [Statement],
  at: Int,
  told: Statement,
  clauses: [Statement],
) -> Bool {
  is_unsaid(told, statements)
    and is_stray(heard, clauses)
    and are_alike(told, heard)
    and (every other, rival in clauses {
      other == at or not (is_unsaid(rival, statements) and are_alike(rival, heard))
    })
    and (every rival in statements {
      rival == heard or not (is_stray(rival, clauses) and are_alike(told, rival))
    })
}

// A stray is set against the clause that it misstates.
pub spec fn name_right_clauses(
  found: [Finding],
  clauses: [Statement],
  statements: [Statement],
) -> Bool {
  every at, told in clauses {
    every heard in statements {
      if misstates(heard, statements, at, told, clauses) { sets_against(found, at, told, heard) }
    }
  }
}
