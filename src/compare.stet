// Compares a readback with an instruction, and says exactly where they part.
import ./accuracy {
  are_alike, are_related, calls_extra, describes, differ_in, Difference, is_stray, is_true_of,
  is_unsaid, mentions, sets_against,
}
import ./parser { Reading }
import ./statement { are_distinct, Aspect, Detail, Span, Statement }
import ./words { Problem, Reason }

// What a finding is about.
pub type Subject = clause | spacecraft | action | prohibition | detail(Aspect) | cancellation

// The texts are in standard words, and each span is in the readback's own text.
pub type Fault =
  | unrecognized(Problem)
  | missing(subject: Subject, expected: Text)
  | different(subject: Subject, expected: Text, heard: Text, span: Span)
  | extra(subject: Subject, heard: Text, span: Span)

// `clause` is the position of the instruction's clause, if the fault is in one.
pub data Finding { clause: Int?, fault: Fault }

pub spec fn agree(told: Statement, heard: Statement) -> Bool {
  told.is_cancelled == heard.is_cancelled and agree_but_for_cancellation(told, heard)
}

pub spec fn agree_but_for_cancellation(told: Statement, heard: Statement) -> Bool {
  told.spacecraft == heard.spacecraft
    and told.action == heard.action
    and told.is_prohibited == heard.is_prohibited
    and (every a in told.details {
      any b in heard.details { a.aspect == b.aspect and a.value == b.value }
    })
    and (every b in heard.details {
      any a in told.details { a.aspect == b.aspect and a.value == b.value }
    })
}

// All of the readback was understood, it says nothing that the instruction doesn't, and it restates
// each clause that's due.
pub spec fn is_faithful(clauses: [Statement], due: [Int], readback: Reading) -> Bool {
  readback.problems.size == 0
    and (every heard in readback.statements {
      any told in clauses { agree(told, heard) }
    })
    and (every at in 0..clauses.size {
      if due.has(at) {
        any heard in readback.statements { agree(clauses[at], heard) }
      }
    })
}

// `due` has the positions of the clauses that have to be restated. The others may be.
pub fn findings(clauses: [Statement], due: [Int], readback: Reading) -> List<Finding> {
  claim result.is_empty() == is_faithful(clauses, due, readback)
  claim (every finding in result { finding.fault is :missing(:clause, _) })
    == is_faithful(clauses, [], readback)
  claim every finding in result { accuracy.is_true(finding, clauses, due, readback) }
  claim accuracy.are_complete(result, clauses, due, readback)
  claim accuracy.name_right_clauses(result, clauses, readback.statements)

  strays = readback.statements.filter(heard => not clauses.any(told => told.means_same(heard)))
  unsaid = unsaid_clauses(clauses, readback.statements)
  partners = pair_up(clauses, unsaid, due, strays)

  // A clause may have been said in the part of the text that wasn't read.
  is_cut_short = readback.is_cut_short()
  omitted = unsaid.filter(at => not is_cut_short and due.has(at) and not partners.has(at))

  found = readback.problems.map(problem => Finding { clause: none, fault: :unrecognized(problem) })
    + misstatements(clauses, strays, partners)
    + omitted.map(at => Finding { clause: at, fault: :missing(:clause, clauses[at].wording()) })

  prove every heard in readback.statements {
    if is_stray(heard, clauses) { strays.has(heard) }
  }

  prove if strays.size > 0 {
    found[readback.problems.size].fault is not :missing(:clause, _)
  }

  prove every index, heard in strays {
    readback.statements.has(heard)
      and is_stray(heard, clauses)
      and if partners[index] is some(at) {
        0 <= at < clauses.size
          and is_unsaid(clauses[at], readback.statements)
          and sets_against(found, at, clauses[at], heard)
      } else {
        any finding in found { calls_extra(finding, heard) }
      }
  }

  prove every at in omitted {
    any finding in found { accuracy.calls_missing(finding, at, clauses[at]) }
  }

  prove every at, told in clauses {
    if not is_cut_short and due.has(at) and is_unsaid(told, readback.statements) {
      omitted.has(at) or partners.has(at)
    }
  }

  found
}

// The positions of the clauses that no statement restates.
fn unsaid_clauses(clauses: [Statement], statements: [Statement]) -> List<Int> {
  claim every at: Int {
    result.has(at)
      == (0 <= at < clauses.size and not any heard in statements { agree(clauses[at], heard) })
  }

  var unsaid = List<Int>()
  for position, told in clauses {
    if not statements.any(heard => told.means_same(heard)) { unsaid.push(position) }
  }

  unsaid
}

// Says what's wrong with each stray, which is a statement that agrees with no clause.
fn misstatements(clauses: [Statement], strays: [Statement], partners: [Int?]) -> List<Finding> {
  proved require every heard in strays { is_stray(heard, clauses) }
  proved require partners.size == strays.size
  proved require every partner in partners {
    if partner is some(at) { 0 <= at < clauses.size }
  }

  claim result.is_empty() == strays.is_empty()
  claim every finding in result { finding.fault is not :missing(:clause, _) }
  claim every finding in result {
    any index, heard in strays {
      finding.clause == partners[index]
        and if finding.clause is some(at) {
          is_true_of(finding.fault, clauses[at], heard)
        } else {
          calls_extra(finding, heard)
        }
    }
  }

  claim every index, heard in strays {
    if partners[index] is some(at) {
      sets_against(result, at, clauses[at], heard)
    } else {
      any finding in result { calls_extra(finding, heard) }
    }
  }

  var found = List<Finding>()
  for index, heard in strays {
    if partners[index] is some(at) {
      found.append(differences(clauses[at], heard).map(fault => Finding { clause: at, fault }))
    } else {
      found.push(Finding { clause: none, fault: :extra(:clause, heard.wording(), heard.span) })
    }
  }

  found
}

data Guess { stray: Int, clause: Int, apart: Distance }

// Guesses which unsaid clause each stray was meant to be. A bad guess makes the findings less
// helpful, but can't make a readback pass.
fn pair_up(clauses: [Statement], unsaid: [Int], due: [Int], strays: [Statement]) -> List<Int?> {
  proved require every at in unsaid { 0 <= at < clauses.size }
  claim result.size == strays.size
  claim every index, partner in result {
    if partner is some(at) { unsaid.has(at) and are_related(clauses[at], strays[index]) }
  }

  claim every index, heard in strays {
    every at in unsaid {
      if are_alike(clauses[at], heard) { has_like_partner(clauses, strays, result, index, at) }
    }
  }

  ranked = guesses(clauses, unsaid, due, strays).sorted_by(guess => guess.apart)
  prove every later in 0..ranked.size {
    every earlier in 0..later {
      if ranked[earlier].apart.has_other_spacecraft_or_action {
        ranked[later].apart.has_other_spacecraft_or_action
      }
    }
  }

  var partners = List<Int?>.filled(strays.size, none)
  for rank, guess in ranked {
    invariant every index, partner in partners {
      if partner is some(at) {
        any done in 0..rank { ranked[done].stray == index and ranked[done].clause == at }
      }
    }

    invariant every done in ranked[..rank] {
      if not done.apart.has_other_spacecraft_or_action {
        has_like_partner(clauses, strays, partners, done.stray, done.clause)
      }
    }

    is_free = partners[guess.stray] is none and not partners.has(guess.clause)
    if is_free { partners[guess.stray] = guess.clause }
  }

  partners
}

// Whether that stray or that clause is paired with one that has its spacecraft and action.
spec fn has_like_partner(
  clauses: [Statement],
  strays: [Statement],
  partners: [Int?],
  stray: Int,
  clause: Int,
) -> Bool {
  any index, heard in strays {
    partners.get(index) is some(some(at))
      and clauses.get(at) is some(told)
      and (index == stray or at == clause)
      and are_alike(told, heard)
  }
}

fn guesses(clauses: [Statement], unsaid: [Int], due: [Int], strays: [Statement]) -> List<Guess> {
  proved require every at in unsaid { 0 <= at < clauses.size }
  claim every guess in result {
    0 <= guess.stray < strays.size
      and unsaid.has(guess.clause)
      and are_related(clauses[guess.clause], strays[guess.stray])
      and guess.apart.has_other_spacecraft_or_action
        != are_alike(clauses[guess.clause], strays[guess.stray])
  }

  claim every stray, heard in strays {
    every clause in unsaid {
      if are_alike(clauses[clause], heard) {
        any guess in result { guess.stray == stray and guess.clause == clause }
      }
    }
  }

  var found = List<Guess>()
  for stray, heard in strays {
    for clause in unsaid {
      apart = distance(clauses[clause], heard, due.has(clause)) else continue
      found.push(Guess { stray, clause, apart })
    }
  }

  found
}

// How far a statement is from a clause. The earlier fields count for more.
data Distance {
  has_other_spacecraft_or_action: Bool,
  differs_beyond_cancellation: Bool,
  difference_count: Int,
  fewer_shared_details: Int,
  has_other_action: Bool,
  is_not_due: Bool,
}

Distance is Ordered

// Returns none if they share neither their spacecraft nor their action.
fn distance(told: Statement, heard: Statement, is_due: Bool) -> Distance? {
  has_other_spacecraft = told.spacecraft != heard.spacecraft
  has_other_action = told.action != heard.action
  if has_other_spacecraft and has_other_action { return none }

  faults = differences(told, heard)
  Distance {
    has_other_spacecraft_or_action: has_other_spacecraft or has_other_action,
    differs_beyond_cancellation: faults.any(
      fault => fault is not :different(:cancellation, _, _, _)
    ),
    difference_count: faults.size,
    fewer_shared_details: -told.details.count(detail => heard.has(detail)),
    has_other_action,
    is_not_due: not is_due,
  }
}

fn differences(told: Statement, heard: Statement) -> List<Fault> {
  claim result.is_empty() == agree(told, heard)
  claim every fault in result { is_true_of(fault, told, heard) }
  claim every difference: Difference {
    if differ_in(told, heard, difference) {
      any fault in result { describes(fault, told, heard, difference) }
    }
  }

  var faults = List<Fault>()
  if told.is_cancelled != heard.is_cancelled {
    span = heard.cancel_span else heard.action_span
    faults.push(:different(:cancellation, told.full_command(), heard.full_command(), span))
  }

  if told.spacecraft != heard.spacecraft {
    faults.push(:different(:spacecraft, told.spacecraft, heard.spacecraft, heard.spacecraft_span))
  }

  if told.action != heard.action {
    faults.push(:different(:action, told.action.title(), heard.action.title(), heard.action_span))
  }

  // A prohibition that's left out turns the clause around, so it's a difference and not a gap.
  if told.is_prohibited != heard.is_prohibited {
    faults.push(:different(:prohibition, told.command(), heard.command(), heard.action_span))
  }

  faults + detail_differences(told, heard)
}

fn detail_differences(told: Statement, heard: Statement) -> List<Fault> {
  claim result.is_empty()
    == (told.details.all(each => heard.has(each)) and heard.details.all(each => told.has(each)))
  claim every fault in result { is_true_of(fault, told, heard) }
  claim every detail in told.details {
    if not heard.has(detail) {
      any fault in result { describes(fault, told, heard, :lacks(detail)) }
    }
  }

  claim every detail in heard.details {
    if not told.has(detail) {
      any fault in result { describes(fault, told, heard, :adds(detail)) }
    }
  }

  var faults = List<Fault>(), strays = heard.details.filter(detail => not told.has(detail))
  lacking = told.details.filter(detail => not heard.has(detail))
  prove if are_distinct(told.details) { are_distinct(lacking) }
  for at, wanted in lacking {
    invariant faults.size == at
    invariant if are_distinct(told.details) {
      every later in at..lacking.size {
        every detail in heard.details {
          if detail.aspect == lacking[later].aspect { strays.has(detail) }
        }
      }
    }

    invariant if are_distinct(heard.details) {
      are_distinct(strays) and every stray in strays {
        every done in 0..at { stray.aspect != lacking[done].aspect }
      }
    }

    invariant every stray in strays { heard.details.has(stray) and not told.has(stray) }
    invariant every fault in faults { is_true_of(fault, told, heard) }
    invariant every done in 0..at { describes(faults[done], told, heard, :lacks(lacking[done])) }
    invariant every detail in heard.details {
      told.has(detail)
        or strays.has(detail)
        or any fault in faults { describes(fault, told, heard, :adds(detail)) }
    }

    subject = Subject.detail(wanted.aspect)
    if strays.find_where(stray => stands_for(stray, heard, wanted, told)) is some(index) {
      stray = strays.remove(index)
      faults.push(:different(subject, wanted.wording, stray.wording, stray.span))
    } else {
      faults.push(:missing(subject, wanted.wording))
    }
  }

  faults + strays.map(stray => Fault.extra(:detail(stray.aspect), stray.wording, stray.span))
}

// "Before 10:00" can be a wrong version of "after 11:00", unless either has a closer counterpart:
// one with its aspect, or else one with its value.
fn stands_for(stray: Detail, heard: Statement, wanted: Detail, told: Statement) -> Bool {
  if stray.aspect == wanted.aspect { return true }
  stray.aspect.title() == wanted.aspect.title()
    and not heard.has_aspect(wanted.aspect)
    and not told.has_aspect(stray.aspect)
    and (stray.value == wanted.value
      or not (is_reworded(wanted, told, heard) or is_reworded(stray, heard, told)))
}

// Whether the other statement has this detail's value, under an aspect that its own doesn't have.
fn is_reworded(detail: Detail, own: Statement, other: Statement) -> Bool {
  other.details.any(each => {
    each.value == detail.value
      and each.aspect.title() == detail.aspect.title()
      and not own.has_aspect(each.aspect)
  })
}

pub fn Subject.title(self) -> Str {
  match self {
    :clause => "clause"
    :spacecraft => "spacecraft"
    :action => "action"
    :prohibition => "prohibition"
    :detail(aspect) => aspect.title()
    :cancellation => "cancellation"
  }
}
