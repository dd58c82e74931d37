// Why a request's wording is refused, and the replies that say so. Clauses are numbered from 1.
import json { Json }
import server/http { Response }
import ./changes { Rewording }
import ./statement { Span }
import ./views { quote, Quote }
import ./words { Problem }

// This isn't an `error.Error`, since the reply to one of those has no room for a list of problems.
pub type BadWording = unrecognized(List<BadText>) | not_one_clause(Rewording)

pub data BadText { clause: Int?, text: Text, problems: List<Problem> }

// The refusal of a request that has just this one text.
pub fn unrecognized(text: Str, problems: [Problem]) -> BadWording {
  :unrecognized([BadText { clause: none, text, problems }])
}

data ProblemView is Json { clause: Int?, reason: Text, advice: Text, at: Quote }
data RefusalView is Json { error: Text, message: Text, problems: List<ProblemView> }

pub fn BadWording.reply(self) -> Response { http.json(422, json.encode(@view())) }

fn BadWording.view(self) -> RefusalView {
  match self {
    :unrecognized(texts) => RefusalView {
      error: "unrecognized",
      message: "The text isn't in the restricted wording.",
      problems: texts.flat_map(problem_views),
    }
    :not_one_clause(Rewording { clause, text }) => {
      (reason, advice) = ("not_one_clause", "An amendment is one clause.")
      at = quote(Span { start: 0, end: text.size }, text)
      problem = ProblemView { clause, reason, advice, at }
      RefusalView { error: reason, message: advice, problems: [problem] }
    }
  }
}

fn problem_views(bad: BadText) -> List<ProblemView> {
  bad.problems.map(each => ProblemView {
    clause: bad.clause,
    reason: each.reason.name,
    advice: each.reason.advice,
    at: quote(each.span, bad.text),
  })
}
