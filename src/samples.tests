// A mission for the tests to write about.
import ./parser { Context }
import ./statement { Statement }

pub fn context() -> Context {
  Context {
    fleet: Map.of_pairs([("aurora", "Aurora"), ("au-1", "Aurora"), ("borealis", "Borealis")]),
  }
}

// The statements of a text that has no problems.
pub fn statements(text: Str) -> List<Statement> {
  reading = parser.parse(text, context())
  expect reading.problems == []
  reading.statements
}

// The text in standard words.
pub fn standard(text: Str) -> Text { statements(text).map(each => each.wording()).join("; ") }

// Each problem's reason, and the words that it points to.
pub fn problems(text: Str) -> Text {
  parser.parse(text, context()).problems
    .map(each => "{each.reason.name}: {each.span.of(text)}")
    .join("; ")
}
