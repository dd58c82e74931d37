// Reads the restricted wording. Instructions and readbacks go through the same parser.
import ./grammar { is_read, is_reported, Meaning, Piece, Pieces, points_at, says, says_nothing }
import ./quantities
import ./statement { are_distinct, Detail, Span, Statement }
import ./times { Anchors, WrittenTime }
import ./vocabulary { Action }
import ./words { Problem, Reason, Words }

pub const max_clauses = 50
const max_details = 20

pub data Context {
  fleet: Map<Text, Text>,  // each spacecraft's name, by its names and aliases in lower case
  anchors: Anchors,
  is_instruction: Bool,  // and not a readback
}

// Each clause gives a statement or its first problem, unless it has only courtesies.
pub data Reading { statements: List<Statement> = [], problems: List<Problem> = [] }

// Whether the text was blank, or had only courtesies.
pub fn Reading.has_no_clause(self) -> Bool {
  @statements.is_empty() and @problems.all(problem => problem.reason is :no_clauses)
}

// Whether the text had so many clauses that the rest of it wasn't read.
pub fn Reading.is_cut_short(self) -> Bool {
  @problems.any(problem => problem.reason is :too_many_clauses)
}

pub fn parse(text: Str, context: Context) -> Reading {
  // Each clause is read in full or reported, and nothing is made up.
  claim every clause in words.split_clauses(text) {
    is_read(clause.items, context, result) or is_reported(clause.items, result)
  }

  claim every found in result.statements {
    are_distinct(found.details)
      and any clause in words.split_clauses(text) { says(clause.items, context, found) }
  }

  claim result.statements.size > 0 or result.problems.size > 0
  claim if context.is_instruction {
    every found in result.statements {
      grammar.is_timely(found, context.anchors.sent_at) and not found.is_cancelled
    }
  }

  var reading = Reading {}
  clauses = words.split_clauses(text)
  spec all = clauses
  for at, clause in take clauses {
    invariant every done in all[..at] {
      is_read(done.items, context, reading) or is_reported(done.items, reading)
    }

    // No statement is made up.
    invariant every found in reading.statements {
      are_distinct(found.details) and any done in all { says(done.items, context, found) }
    }

    if reading.statements.size + reading.problems.size > max_clauses { break }

    parsed = parse_clause(clause, context) catch problem {
      reading.problems.push(problem)
      continue
    }

    found = parsed else continue
    if reading.statements.any(earlier => earlier.means_same(found)) {
      reading.problems.push(Problem { reason: :repeated_clause, span: found.span })
    } else {
      reading.statements.push(found)
    }
  }

  count = reading.statements.size + reading.problems.size
  everything = Span { start: 0, end: text.size }
  if count == 0 {
    reading.problems.push(Problem { reason: :no_clauses, span: everything })
  }

  if count > max_clauses {
    reading.problems.push(Problem { reason: :too_many_clauses, span: everything })
  }

  reading
}

// Returns none if it has only courtesies.
fn parse_clause(take clause: Words, context: Context) -> Statement? {
  proved require clause.position == 0
  claim if fails problem { points_at(problem.span, old clause.items) }
  claim if succeeds and result is none { says_nothing(old clause.items, context) }
  claim if succeeds and result is some(found) {
    says(old clause.items, context, found) and are_distinct(found.details)
  }

  claim if context.is_instruction and succeeds and result is some(found) {
    grammar.is_timely(found, context.anchors.sent_at) and not found.is_cancelled
  }

  if context.is_instruction {
    parse_director_clause(clause, context)
  } else {
    parse_readback_clause(clause, context)
  }
}

// What a director is refused, in order. A time that has surely passed comes early, so that a wrong
// year is called what it is. One with no day comes late, since it may only mean another day.
fn parse_director_clause(take clause: Words, context: Context) -> Statement? {
  proved require clause.position == 0

  refuse(:cancel_in_text, find_cancel_word(clause, context))
  (found, written) = try gather_parts(clause, context)
  refuse(:time_has_passed, times.find_surely_passed(written, context.anchors))
  refuse(:day_needed, times.find_left_out_day(written))
  refuse(:ends_before_start, times.find_until_not_after_from(written))
  refuse(:ends_before_start, times.find_end_before_start(found.details))
  refuse(:time_has_passed, times.find_passed_without_day(written, context.anchors))
  refuse(:unsuited_quantity, find_unsuited_quantity(found))
  found
}

// What a readback is refused, in order. It may come late or restate a cancellation, and its other
// faults are reported as differences from the instruction.
fn parse_readback_clause(take clause: Words, context: Context) -> Statement? {
  proved require clause.position == 0

  (found, written) = try gather_parts(clause, context)
  refuse(:day_needed, times.find_left_out_day(written))
  refuse(:ends_before_start, times.find_until_not_after_from(written))
  found
}

// Fails if there are words to blame.
fn refuse(reason: Reason, blamed: Span?) {
  if blamed is some(span) { fail Problem { reason, span } }
}

fn find_cancel_word(clause: Words, context: Context) -> Span? {
  clause.items.first_where(each => is_cancel_word(each.typed, context))?.span
}

fn find_unsuited_quantity(found: Statement) -> Span? {
  found.details.first_where(each => {
    each.aspect is :quantity(kind, _, _) and not vocabulary.takes(found.action, kind)
  })?.span
}

// The parts of a clause, which may come in any order.
type Part =
  | spacecraft(Text)
  | command(action: Action, is_prohibited: Bool)
  | cancellation
  | quantity(Detail)
  | time(WrittenTime)
  | nothing

spec fn Part.meaning(self) -> Meaning {
  match self {
    :spacecraft(name) => :spacecraft(name)
    :command(action, is_prohibited) => :command(action, is_prohibited)
    :cancellation => :cancellation
    :quantity(detail) => :detail(detail)
    :time(written) => :detail(written.detail)
    :nothing => :nothing
  }
}

// Makes a statement of a clause's parts, and also returns how its times were written. Fails at the
// first part that can't be read or is repeated, and then if there's no action or spacecraft.
fn gather_parts(take clause: Words, context: Context) -> (Statement, List<WrittenTime>)? {
  proved require clause.position == 0
  claim if fails problem { points_at(problem.span, old clause.items) }
  claim if succeeds and result is none { says_nothing(old clause.items, context) }
  claim if succeeds and result is some((found, _)) {
    says(old clause.items, context, found) and are_distinct(found.details)
  }

  // The checks on times miss none of them, and blame only the clause's own words.
  claim if succeeds and result is some((found, written)) {
    (every detail in found.details {
      points_at(detail.span, old clause.items)
        and (detail.aspect is :quantity(_, _, _) or any each in written { each.detail == detail })
    }) and every each in written { points_at(each.detail.span, old clause.items) }
  }

  spec items = clause.items
  spec var pieces = List<Piece>()
  var spacecraft: (Text, Span)? = none, command: (Action, Bool, Span)? = none
  var cancel_span: Span? = none
  var details = List<Detail>(), written_times = List<WrittenTime>()
  while not clause.is_done() {
    invariant grammar.are_parts(pieces, items, clause.position, context)
    invariant every piece in pieces {
      match piece.meaning {
        :nothing => true
        :spacecraft(name) => spacecraft is some((kept, span))
          and kept == name
          and grammar.span_of(items, piece.from, piece.to) == span
        :command(action, is_prohibited) => command is some((kept, is_kept_prohibited, span))
          and kept == action
          and is_kept_prohibited == is_prohibited
          and grammar.span_of(items, piece.from, piece.to) == span
        :cancellation =>
          cancel_span is some(span) and grammar.span_of(items, piece.from, piece.to) == span
        :detail(detail) => details.has(detail)
      }
    }

    invariant every written in written_times { points_at(written.detail.span, items) }
    invariant every detail in details {
      detail.aspect is :quantity(_, _, _)
        or any written in written_times { written.detail == detail }
    }

    invariant spacecraft is none or any piece in pieces { piece.meaning is :spacecraft(_) }
    invariant command is none or any piece in pieces { piece.meaning is :command(_, _) }
    invariant cancel_span is none or any piece in pieces { piece.meaning is :cancellation }
    invariant every detail in details {
      any piece in pieces { piece.meaning == :detail(detail) }
    }

    start = clause.position
    part = parse_part(edit clause, context)
    spec pieces = pieces + [Piece { from: start, to: clause.position, meaning: part.meaning() }]
    match part {
      :spacecraft(name) => {
        if spacecraft is not none { fail clause.problem_since(start, :second_spacecraft) }
        spacecraft = (name, clause.span_since(start))
      }
      :command(action, is_prohibited) => {
        if command is not none { fail clause.problem_since(start, :second_action) }
        command = (action, is_prohibited, clause.span_since(start))
      }
      :cancellation => {
        if cancel_span is not none { fail clause.problem_since(start, :repeated_detail) }
        cancel_span = clause.span_since(start)
      }
      :quantity(detail) => add_detail(edit details, detail)
      :time(written) => {
        add_detail(edit details, written.detail)
        written_times.push(written)
      }
      :nothing => {}
    }
  }

  spec whole = Pieces { all: pieces }
  prove grammar.are_parts(whole.all, items, items.size, context)
  is_cancelled = cancel_span is not none
  if spacecraft is none and command is none and details.is_empty() and not is_cancelled {
    return none
  }

  span = clause.whole_span()
  (action, is_prohibited, action_span) = command else fail Problem { reason: :no_action, span }
  (name, spacecraft_span) = spacecraft else fail Problem { reason: :no_spacecraft, span }
  found = Statement {
    spacecraft: name,
    action,
    is_prohibited,
    details,
    span,
    spacecraft_span,
    action_span,
    is_cancelled,
    cancel_span,
  }

  (found, written_times)
}

// A spacecraft that was given such a name before the word was reserved keeps it.
fn is_cancel_word(word: Str, context: Context) -> Bool {
  lower = word.lower_ascii()
  vocabulary.cancel_words.has(lower) and not context.fleet.has(lower)
}

fn add_detail(edit details: List<Detail>, detail: Detail) {
  is_repeated = details.any(earlier => earlier.aspect == detail.aspect)
  if is_repeated { fail Problem { reason: :repeated_detail, span: detail.span } }
  if details.size == max_details {
    fail Problem { reason: :too_many_details, span: detail.span }
  }

  details.push(detail)
}

fn parse_part(edit clause: Words, context: Context) -> Part {
  claim clause.items == old clause.items
  claim if fails problem { points_at(problem.span, clause.items) }
  claim if succeeds {
    grammar.is_part(clause.items, old clause.position, clause.position, context, result.meaning())
  }

  start = clause.position
  if clause.skip_pause() { return :nothing }
  if parse_spacecraft(edit clause, context) is some(name) { return :spacecraft(name) }
  if skip_cancel_word(edit clause, context) { return :cancellation }
  if times.parse(edit clause, context.anchors) is some(written) { return :time(written) }
  if clause.is_at_number() { return :quantity(quantities.parse(edit clause, start, none)) }

  match clause.next_term() else fail clause.problem_since(start, :unknown_word) {
    :courtesy => :nothing
    :action(action) => :command(action, false)
    :preposition(word) => :quantity(quantities.parse(edit clause, start, word))
    :bound(_) => {
      clause.go_back(start)
      :quantity(quantities.parse(edit clause, start, none))
    }
    :relation(_) | :time_word(_) => fail clause.problem_since(start, :stray_word)
    :prohibition => {
      problem = clause.problem_since(start, :stray_prohibition)
      some(:action(action)) = clause.next_term() else fail problem
      :command(action, true)
    }
    :link => :spacecraft(
      parse_spacecraft(edit clause, context) else fail clause.problem_since(start, :stray_word)
    )
  }
}

fn parse_spacecraft(edit clause: Words, context: Context) -> Text? {
  clause.next_as(word => Text(try context.fleet.get(word.lower_ascii())))
}

fn skip_cancel_word(edit clause: Words, context: Context) -> Bool {
  clause.next_as(word => if is_cancel_word(word, context) { some(()) } else { none }) is not none
}
