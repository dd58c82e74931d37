// A mission for the tests to write about.
import time
import ./instruction { Draft, Instruction, Person }
import ./parser { Context }
import ./statement { Statement }
import ./times { Anchors }

pub fn moment(text: Str) -> Moment { time.parse(text) else panic("not a time") }

pub fn context() -> Context {
  Context {
    fleet: Map.of_pairs([("aurora", "Aurora"), ("au-1", "Aurora"), ("borealis", "Borealis")]),
    anchors: Anchors {
      sent_at: moment("2027-03-01T09:05:40Z"),
      posted_at: moment("2027-03-01T09:00:12Z"),
    },
    is_instruction: false,
  }
}

// The statements of a text that has no problems.
pub fn statements(text: Str) -> List<Statement> {
  reading = parser.parse(text, context())
  expect reading.problems == []
  reading.statements
}

// The text in standard words.
pub fn standard(text: Str) -> Text { statements(text).map(each => each.wording()).join("; ") }

// Each problem's reason, and the words that it points to.
pub fn problems(text: Str, is_instruction: Bool = false) -> Text {
  parser.parse(text, Context { ..context(), is_instruction }).problems
    .map(each => "{each.reason.name}: {each.span.of(text)}")
    .join("; ")
}

// Dana's wording of each clause in the text.
pub fn drafts(text: Str) -> List<Draft> {
  statements(text).map(statement => Draft(statement, text, "dana", Moment.epoch()))
}

// An instruction that nobody has read back. Each person's id is their name.
pub fn posted(
  text: Str = "burn Aurora",
  author: Str = "dana",
  recipients: [Text] = ["ann", "bo"],
  posted_at: Moment = Moment.epoch(),
) -> Instruction {
  people = recipients.map(name => Person { id: name, name })
  Instruction(Person { id: author, name: author }, posted_at, people, drafts(text))
}
