// What clients are sent about an instruction. Clauses are numbered from 1 here.
import json { Json }
import ./access { Board }
import ./compare { Finding }
import ./instruction { Instruction, Person, Status }
import ./state { Readback }
import ./statement { Span }
import ./times
import ./words { Problem }

data ClauseView is Json {
  number: Int,
  text: Text,
  reads_as: Text,
  revision: Int,
  author: Text,
  written_at: Moment,
  cancelled_by: Text?,
  cancelled_at: Moment?,
}

pub data InstructionView is Json {
  id: Text,
  author: Text,
  posted_at: Moment,
  t_zero: Moment,
  is_cancelled: Bool,
  clauses: List<ClauseView>,
  recipients: List<RecipientView>,
}

pub fn instruction(board: Board) -> InstructionView {
  Board { id, told, answers } = board
  InstructionView {
    id,
    author: told.author.name,
    posted_at: told.posted_at,
    t_zero: times.minute_of(told.posted_at),
    is_cancelled: told.is_cancelled(),
    clauses: List.filled_by(told.clauses.size, at => {
      clause = told.clauses[at]
      ClauseView {
        number: at + 1,
        text: clause.draft.text,
        reads_as: clause.statement().wording(),
        revision: clause.revision,
        author: clause.draft.author,
        written_at: clause.draft.written_at,
        cancelled_by: clause.cancellation?.author,
        cancelled_at: clause.cancellation?.made_at,
      }
    }),
    recipients: answers.map(answer => recipient(told, answer.person, answer.latest)),
  }
}

data Standing is Json { name: Text, status: Status }

pub data Summary is Json {
  id: Text,
  author: Text,
  posted_at: Moment,
  is_cancelled: Bool,
  clauses: List<Text>,
  recipients: List<Standing>,
}

pub fn summary(board: Board) -> Summary {
  Board { id, told, answers } = board
  Summary {
    id,
    author: told.author.name,
    posted_at: told.posted_at,
    is_cancelled: told.is_cancelled(),
    clauses: told.clauses.map(clause => clause.statement().wording()),
    recipients: answers.map(answer => Standing { name: answer.person.name, status: answer.status }),
  }
}

data ReadbackView is Json {
  passed: Bool,
  text: Text,
  sent_at: Moment,
  attempt: Int,
  is_outdated: Bool,  // The instruction has been changed since.
  findings: List<FindingView>,
}

pub data RecipientView is Json {
  name: Text,
  status: Status,
  unconfirmed_clauses: List<Int>,
  readback: ReadbackView?,
}

pub fn recipient(told: Instruction, person: Person, latest: Readback?) -> RecipientView {
  claim (result.status is :agreed) == told.has_agreed(person.id)

  numbers = List.filled_by(told.clauses.size, at => at + 1)
  RecipientView {
    name: person.name,
    status: told.status(person.id, latest?.findings),
    unconfirmed_clauses: numbers.filter(
      number => not told.clauses[number - 1].confirmed_by.has(person.id)
    ),
    readback: latest.map(said => ReadbackView {
      passed: said.findings.is_empty(),
      text: said.text,
      sent_at: said.sent_at,
      attempt: said.attempt,
      is_outdated: said.version != told.version(),
      findings: said.findings.map(each => finding(each, said.text)),
    }),
  }
}

type FindingKind = unrecognized | missing | different | extra

data FindingView is Json {
  kind: FindingKind,
  clause: Int?,
  about: Text,
  expected: Text? = none,
  heard: Text? = none,
  advice: Text? = none,
  at: Quote? = none,
}

fn finding(found: Finding, text: Str) -> FindingView {
  clause = found.clause.map(at => at + 1)
  match found.fault {
    :unrecognized(Problem { reason, span }) => FindingView {
      kind: :unrecognized,
      clause,
      about: reason.name,
      advice: reason.advice,
      at: quote(span, text),
    }
    :missing(subject, expected) => FindingView {
      kind: :missing,
      clause,
      about: subject.title(),
      expected,
    }
    :different(subject, expected, heard, span) => FindingView {
      kind: :different,
      clause,
      about: subject.title(),
      expected,
      heard,
      at: quote(span, text),
    }
    :extra(subject, heard, span) => FindingView {
      kind: :extra,
      clause,
      about: subject.title(),
      heard,
      at: quote(span, text),
    }
  }
}

// Some words of a text, and where they are in it.
pub data Quote is Json { words: Text, start: Size, end: Size }

pub fn quote(span: Span, text: Str) -> Quote {
  Quote { words: span.of(text), start: span.start, end: span.end }
}
