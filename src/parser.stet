// Reads the restricted wording. Instructions and readbacks go through the same parser.
import ./quantities
import ./statement { Detail, Span, Statement }
import ./times { Anchors, WrittenTime }
import ./vocabulary { Action }
import ./words { Problem, Words }

pub const max_clauses = 50
const max_details = 20

pub data Context {
  fleet: Map<Text, Text>,  // each spacecraft's name, by its names and aliases in lower case
  anchors: Anchors,
  is_instruction: Bool,  // and not a readback
}

// Each clause gives a statement or its first problem, unless it has only courtesies.
pub data Reading { statements: List<Statement> = [], problems: List<Problem> = [] }

pub fn parse(text: Str, context: Context) -> Reading {
  var reading = Reading {}
  for clause in take words.split_clauses(text) {
    if reading.statements.size + reading.problems.size > max_clauses { break }

    parsed = parse_clause(clause, context) catch problem {
      reading.problems.push(problem)
      continue
    }

    found = parsed else continue
    if reading.statements.any(earlier => earlier.means_same(found)) {
      reading.problems.push(Problem { reason: :repeated_clause, span: found.span })
    } else {
      reading.statements.push(found)
    }
  }

  count = reading.statements.size + reading.problems.size
  everything = Span { start: 0, end: text.size }
  if count == 0 {
    reading.problems.push(Problem { reason: :no_clauses, span: everything })
  }

  if count > max_clauses {
    reading.problems.push(Problem { reason: :too_many_clauses, span: everything })
  }

  reading
}

// The parts of a clause, which may come in any order.
type Part =
  | spacecraft(Text)
  | command(action: Action, is_prohibited: Bool)
  | quantity(Detail)
  | time(WrittenTime)
  | nothing

fn parse_clause(take clause: Words, context: Context) -> Statement? {
  var spacecraft: (Text, Span)? = none, command: (Action, Bool, Span)? = none
  var details = List<Detail>(), written_times = List<WrittenTime>()
  while not clause.is_done() {
    start = clause.position
    match parse_part(edit clause, context) {
      :spacecraft(name) => {
        if spacecraft is not none { fail clause.problem_since(start, :second_spacecraft) }
        spacecraft = (name, clause.span_since(start))
      }
      :command(action, is_prohibited) => {
        if command is not none { fail clause.problem_since(start, :second_action) }
        command = (action, is_prohibited, clause.span_since(start))
      }
      :quantity(detail) => add_detail(edit details, detail)
      :time(written) => {
        add_detail(edit details, written.detail)
        written_times.push(written)
      }
      :nothing => {}
    }
  }

  if spacecraft is none and command is none and details.is_empty() { return none }

  span = clause.whole_span()
  (action, is_prohibited, action_span) = command else fail Problem { reason: :no_action, span }
  (name, spacecraft_span) = spacecraft else fail Problem { reason: :no_spacecraft, span }
  times.check_together(written_times)

  // In a readback, these are reported as differences from the instruction.
  if context.is_instruction {
    times.check_not_passed(written_times, context.anchors)
    check_quantities_suit(action, details)
  }

  Statement { spacecraft: name, action, is_prohibited, details, span, spacecraft_span, action_span }
}

fn check_quantities_suit(action: Action, details: [Detail]) {
  for detail in details {
    if detail.aspect is :quantity(kind, _, _) and not vocabulary.takes(action, kind) {
      fail Problem { reason: :unsuited_quantity, span: detail.span }
    }
  }
}

fn add_detail(edit details: List<Detail>, detail: Detail) {
  is_repeated = details.any(earlier => earlier.aspect == detail.aspect)
  if is_repeated { fail Problem { reason: :repeated_detail, span: detail.span } }
  if details.size == max_details {
    fail Problem { reason: :too_many_details, span: detail.span }
  }

  details.push(detail)
}

fn parse_part(edit clause: Words, context: Context) -> Part {
  start = clause.position
  if clause.skip_pause() { return :nothing }
  if parse_spacecraft(edit clause, context) is some(name) { return :spacecraft(name) }
  if times.parse(edit clause, context.anchors) is some(written) { return :time(written) }
  if clause.is_at_number() { return :quantity(quantities.parse(edit clause, start, none)) }

  match clause.next_term() else fail clause.problem_since(start, :unknown_word) {
    :courtesy => :nothing
    :action(action) => :command(action, false)
    :preposition(word) => :quantity(quantities.parse(edit clause, start, word))
    :bound(_) => {
      clause.go_back(start)
      :quantity(quantities.parse(edit clause, start, none))
    }
    :relation(_) | :time_word(_) => fail clause.problem_since(start, :stray_word)
    :prohibition => {
      problem = clause.problem_since(start, :stray_prohibition)
      some(:action(action)) = clause.next_term() else fail problem
      :command(action, true)
    }
    :link => :spacecraft(
      parse_spacecraft(edit clause, context) else fail clause.problem_since(start, :stray_word)
    )
  }
}

fn parse_spacecraft(edit clause: Words, context: Context) -> Text? {
  clause.next_as(word => Text(try context.fleet.get(word.lower_ascii())))
}
