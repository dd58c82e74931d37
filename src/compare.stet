// Compares a readback with an instruction, and says exactly where they part.
import ./parser { Reading }
import ./statement { Aspect, Detail, Span, Statement }
import ./words { Problem, Reason }

// What a finding is about.
pub type Subject = clause | spacecraft | action | prohibition | detail(Aspect)

// The texts are in standard words, and each span is in the readback's own text.
pub type Fault =
  | unrecognized(Problem)
  | missing(subject: Subject, expected: Text)
  | different(subject: Subject, expected: Text, heard: Text, span: Span)
  | extra(subject: Subject, heard: Text, span: Span)

// `clause` is the position of the instruction's clause, if the fault is in one.
pub data Finding { clause: Int?, fault: Fault }

pub spec fn agree(told: Statement, heard: Statement) -> Bool {
  told.spacecraft == heard.spacecraft
    and told.action == heard.action
    and told.is_prohibited == heard.is_prohibited
    and (every a in told.details {
      any b in heard.details { a.aspect == b.aspect and a.value == b.value }
    })
    and (every b in heard.details {
      any a in told.details { a.aspect == b.aspect and a.value == b.value }
    })
}

// All of the readback was understood, it says nothing that the instruction doesn't, and it restates
// each clause that's due.
pub spec fn is_faithful(clauses: [Statement], due: [Int], readback: Reading) -> Bool {
  readback.problems.size == 0
    and (every heard in readback.statements {
      any told in clauses { agree(told, heard) }
    })
    and (every at in 0..clauses.size {
      if due.has(at) {
        any heard in readback.statements { agree(clauses[at], heard) }
      }
    })
}

// `due` has the positions of the clauses that have to be restated. The others may be.
pub fn findings(clauses: [Statement], due: [Int], readback: Reading) -> List<Finding> {
  claim result.is_empty() == is_faithful(clauses, due, readback)

  strays = readback.statements.filter(heard => not clauses.any(told => told.means_same(heard)))
  unsaid = unsaid_clauses(clauses, readback.statements)
  partners = pair_up(clauses, unsaid, due, strays)
  omitted = unsaid.filter(at => due.has(at) and not partners.has(at))

  readback.problems.map(problem => Finding { clause: none, fault: :unrecognized(problem) })
    + misstatements(clauses, strays, partners)
    + omitted.map(at => Finding { clause: at, fault: :missing(:clause, clauses[at].wording()) })
}

// The positions of the clauses that no statement restates.
fn unsaid_clauses(clauses: [Statement], statements: [Statement]) -> List<Int> {
  claim every at: Int {
    result.has(at)
      == (0 <= at < clauses.size and not any heard in statements { agree(clauses[at], heard) })
  }

  var unsaid = List<Int>()
  for position, told in clauses {
    if not statements.any(heard => told.means_same(heard)) { unsaid.push(position) }
  }

  unsaid
}

// Says what's wrong with each stray, which is a statement that agrees with no clause.
fn misstatements(clauses: [Statement], strays: [Statement], partners: [Int?]) -> List<Finding> {
  proved require every heard in strays {
    every told in clauses { not agree(told, heard) }
  }

  claim result.is_empty() == strays.is_empty()

  var found = List<Finding>()
  for index, heard in strays {
    if partners[index] is some(at) {
      found.append(differences(clauses[at], heard).map(fault => Finding { clause: at, fault }))
    } else {
      found.push(Finding { clause: none, fault: :extra(:clause, heard.wording(), heard.span) })
    }
  }

  found
}

data Guess { stray: Int, clause: Int }

// Guesses which unsaid clause each stray was meant to be. A bad guess makes the findings less
// helpful, but can't make a readback pass.
fn pair_up(clauses: [Statement], unsaid: [Int], due: [Int], strays: [Statement]) -> List<Int?> {
  claim result.size == strays.size

  var guesses = List<(Guess, Distance)>()
  for stray, heard in strays {
    for clause in unsaid {
      apart = distance(clauses[clause], heard, due.has(clause)) else continue
      guesses.push((Guess { stray, clause }, apart))
    }
  }

  var partners = List<Int?>.filled(strays.size, none)
  for (guess, _) in guesses.sorted_by(((_, apart)) => apart) {
    is_free = partners[guess.stray] is none and not partners.has(guess.clause)
    if is_free { partners[guess.stray] = guess.clause }
  }

  partners
}

// How far a statement is from a clause. The earlier fields count for more.
data Distance {
  has_other_spacecraft_or_action: Bool,
  fewer_shared_details: Int,
  has_other_action: Bool,
  is_settled: Bool,
}

Distance is Ordered

// Returns none if they share neither their spacecraft nor their action.
fn distance(told: Statement, heard: Statement, is_due: Bool) -> Distance? {
  has_other_spacecraft = told.spacecraft != heard.spacecraft
  has_other_action = told.action != heard.action
  if has_other_spacecraft and has_other_action { return none }

  Distance {
    has_other_spacecraft_or_action: has_other_spacecraft or has_other_action,
    fewer_shared_details: -told.details.count(detail => heard.has(detail)),
    has_other_action,
    is_settled: not is_due,
  }
}

fn differences(told: Statement, heard: Statement) -> List<Fault> {
  claim result.is_empty() == agree(told, heard)

  var faults = List<Fault>()
  if told.spacecraft != heard.spacecraft {
    faults.push(:different(:spacecraft, told.spacecraft, heard.spacecraft, heard.spacecraft_span))
  }

  if told.action != heard.action {
    faults.push(:different(:action, told.action.title(), heard.action.title(), heard.action_span))
  }

  // A prohibition that's left out turns the clause around, so it's a difference and not a gap.
  if told.is_prohibited != heard.is_prohibited {
    faults.push(:different(:prohibition, told.command(), heard.command(), heard.action_span))
  }

  faults + detail_differences(told, heard)
}

fn detail_differences(told: Statement, heard: Statement) -> List<Fault> {
  claim result.is_empty()
    == (told.details.all(each => heard.has(each)) and heard.details.all(each => told.has(each)))

  var faults = List<Fault>(), strays = heard.details.filter(detail => not told.has(detail))
  for wanted in told.details.filter(detail => not heard.has(detail)) {
    subject = Subject.detail(wanted.aspect)
    if strays.find_where(stray => stands_for(stray, heard, wanted, told)) is some(index) {
      stray = strays.remove(index)
      faults.push(:different(subject, wanted.wording, stray.wording, stray.span))
    } else {
      faults.push(:missing(subject, wanted.wording))
    }
  }

  faults + strays.map(stray => Fault.extra(:detail(stray.aspect), stray.wording, stray.span))
}

// "Before 10:00" can be a wrong version of "after 10:00", unless either has a closer counterpart.
fn stands_for(stray: Detail, heard: Statement, wanted: Detail, told: Statement) -> Bool {
  if stray.aspect == wanted.aspect { return true }
  stray.aspect.title() == wanted.aspect.title()
    and not heard.has_aspect(wanted.aspect)
    and not told.has_aspect(stray.aspect)
}

pub fn Subject.title(self) -> Str {
  match self {
    :clause => "clause"
    :spacecraft => "spacecraft"
    :action => "action"
    :prohibition => "prohibition"
    :detail(aspect) => aspect.title()
  }
}
