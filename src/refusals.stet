// Why a request's wording is refused, and the replies that say so. Clauses are numbered from 1.
import error
import json { Json }
import server/http { Response }
import ./changes { Rewording }
import ./statement { Span }
import ./views { quote, Quote }
import ./words { Problem }

// This isn't an `error.Error`, since the reply to one of those has no room for a list of problems.
pub type BadWording =
  | unrecognized(List<BadText>)
  | not_one_clause(Rewording)
  | repeated(earlier: Int, later: Int)

pub data BadText { clause: Int?, text: Text, problems: List<Problem> }

// The refusal of a request that has just this one text.
pub fn unrecognized(text: Str, problems: [Problem]) -> BadWording {
  :unrecognized([BadText { clause: none, text, problems }])
}

data ProblemView is Json { clause: Int?, reason: Text, advice: Text, at: Quote }
data RefusalView is Json { error: Text, message: Text, problems: List<ProblemView> }

const one_clause = "An amendment is one clause."

// A reply that lists no problems is an ordinary `error.Error`, which this fails with.
pub fn BadWording.reply(self) -> Response {
  match self {
    :unrecognized(texts) => {
      message = "The text isn't in the restricted wording."
      with_problems("unrecognized", message, texts.flat_map(problem_views))
    }
    :not_one_clause(Rewording { clause, text }) => {
      at = quote(Span { start: 0, end: text.size }, text)
      problem = ProblemView { clause, reason: "not_one_clause", advice: one_clause, at }
      with_problems("not_one_clause", one_clause, [problem])
    }
    :repeated(earlier, later) => fail error.conflict(
      "Clauses {earlier} and {later} would say the same.",
      code: "repeated_clause",
    )
  }
}

// The same for a PUT of that one clause, whose replies are shorter.
pub fn BadWording.reply_to_put(self, number: Int) -> Response {
  match self {
    :unrecognized(texts) => {
      unnumbered = texts.map(bad => BadText { ..bad, clause: none })
      BadWording.unrecognized(unnumbered).reply()
    }
    :not_one_clause(_) => fail error.new(422, one_clause, code: "not_one_clause")
    :repeated(earlier, later) => {
      other = if number == earlier { later } else { earlier }
      fail error.conflict("Clause {other} already says that.", code: "repeated_clause")
    }
  }
}

fn with_problems(code: Str, message: Str, problems: [ProblemView]) -> Response {
  http.json(422, json.encode(RefusalView { error: code, message, problems }))
}

fn problem_views(bad: BadText) -> List<ProblemView> {
  bad.problems.map(each => ProblemView {
    clause: bad.clause,
    reason: each.reason.name,
    advice: each.reason.advice,
    at: quote(each.span, bad.text),
  })
}
