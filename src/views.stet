// What clients are sent about an instruction. Clauses are numbered from 1 here.
import json { Json }
import server/http { Response }
import ./instruction { Instruction }
import ./statement { Span }
import ./times
import ./words { Problem }

data ClauseView is Json {
  number: Int,
  text: Text,
  reads_as: Text,
  revision: Int,
  author: Text,
  written_at: Moment,
}

pub data InstructionView is Json {
  id: Text,
  author: Text,
  posted_at: Moment,
  t_zero: Moment,
  clauses: List<ClauseView>,
}

pub fn instruction(id: Str, told: Instruction) -> InstructionView {
  InstructionView {
    id,
    author: told.author.name,
    posted_at: told.posted_at,
    t_zero: times.minute_of(told.posted_at),
    clauses: List.filled_by(told.clauses.size, at => {
      clause = told.clauses[at]
      ClauseView {
        number: at + 1,
        text: clause.draft.text,
        reads_as: clause.draft.statement.wording(),
        revision: clause.revision,
        author: clause.draft.author,
        written_at: clause.draft.written_at,
      }
    }),
  }
}

// Some words of a text, and where they are in it.
data Quote is Json { words: Text, start: Size, end: Size }

fn quote(span: Span, text: Str) -> Quote {
  Quote { words: span.of(text), start: span.start, end: span.end }
}

data ProblemView is Json { reason: Text, advice: Text, at: Quote }
data Refusal is Json { error: Text, message: Text, problems: List<ProblemView> }

// The reply to a director whose text couldn't be read.
pub fn refusal(problems: [Problem], text: Str) -> Response {
  body = Refusal {
    error: "unrecognized",
    message: "The text isn't in the restricted wording.",
    problems: problems.map(each => ProblemView {
      reason: each.reason.name,
      advice: each.reason.advice,
      at: quote(each.span, text),
    }),
  }

  http.json(422, json.encode(body))
}
