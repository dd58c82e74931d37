// Reads quantities, such as "by 2.5 m/s", "to at most 20 °C" and "for 1 h 30 min".
import ./grammar { is_duration, is_measure }
import ./statement { Detail, Sense }
import ./units { Kind, Number, Unit }
import ./vocabulary { Bound, Preposition }
import ./words { Words }

// "Slew by 5 deg" isn't "slew to 5 deg", so the word before a quantity is part of its meaning.
// Where the two could be confused, it can't be left out.
table sense_of(preposition: Preposition?, kind: Kind) -> Sense? {
  some(:lasting)    | :duration => :amount
  _                 | :duration => none
  some(:by)         | _         => :amount
  some(:to)         | _         => :level
  none or some(:at) | :turn_rate or :frequency or :power or :data_rate => :level
  none              | :distance or :speed or :angle or :data_size or :mass => :amount
  _                 | _         => none
}

// Reads the rest of a quantity that began at `start`, after its preposition if it has one.
pub fn parse(edit clause: Words, start: Size, preposition: Preposition?) -> Detail {
  proved require start <= clause.position
  claim clause.items == old clause.items
  claim if fails problem { grammar.points_at(problem.span, clause.items) }
  claim if succeeds {
    clause.position > old clause.position
      and grammar.is_quantity(
        clause.items,
        old clause.position,
        clause.position,
        preposition,
        result,
      )
      and grammar.span_of(clause.items, start, clause.position) == result.span
  }

  bound = clause.next_bound() else Bound.exactly
  (number, unit) = parse_measure(edit clause, start)
  var wording = measure_text(number, unit), value = units.amount(number, unit)
  if unit.kind is :duration {
    (value, wording) = finish_duration(edit clause, start, number, unit)
  } else {
    check_no_loose_part(edit clause, start, unit)
  }

  sense = sense_of(preposition, unit.kind) else fail clause.problem_since(start, :wrong_preposition)
  if sense is :level { value = units.level(number, unit) }
  Detail {
    aspect: :quantity(unit.kind, sense, bound),
    value,
    wording: lead_in(unit.kind, sense, bound) + wording,
    span: clause.span_since(start),
  }
}

// Reads the duration in a relative time, and returns it in billionths of a millisecond.
pub fn parse_duration(edit clause: Words, start: Size) -> i128 {
  claim clause.items == old clause.items
  claim if fails problem { grammar.points_at(problem.span, clause.items) }
  claim if succeeds {
    is_duration(clause.items, old clause.position, clause.position, result)
      and clause.position > old clause.position
  }

  (number, unit) = parse_measure(edit clause, start)
  if unit.kind is not :duration { fail clause.problem_since(start, :bad_time) }
  finish_duration(edit clause, start, number, unit).0
}

fn parse_measure(edit clause: Words, start: Size) -> (Number, Unit) {
  claim clause.items == old clause.items
  claim if fails problem { grammar.points_at(problem.span, clause.items) }
  claim if succeeds {
    is_measure(clause.items, old clause.position, clause.position, result.0, result.1)
  }

  number = clause.next_as(units.parse_number) else fail clause.problem_ahead(start, :bad_number)
  unit = clause.next_unit() else fail clause.problem_ahead(start, :bad_unit)
  (number, unit)
}

fn measure_text(number: Number, unit: Unit) -> Text {
  "{units.number_text(number)} {unit.symbol()}"
}

// Adds any smaller parts to a duration's first, as in "1 h 30 min". Returns its amount and wording.
fn finish_duration(edit clause: Words, start: Size, number: Number, unit: Unit) -> (i128, Text) {
  claim clause.items == old clause.items and clause.position >= old clause.position
  claim if fails problem { grammar.points_at(problem.span, clause.items) }
  claim every from: Int {
    if succeeds
        and unit.kind is :duration
        and is_measure(clause.items, from, old clause.position, number, unit) {
      is_duration(clause.items, from, clause.position, result.0)
    }
  }

  if number < 0 { fail clause.problem_since(start, :negative_duration) }

  (total, wording) = (units.amount(number, unit), measure_text(number, unit))
  before = clause.position
  if clause.next_as(units.parse_number) is some(next_number)
      and clause.next_unit() is some(next_unit)
      and is_smaller(next_unit, unit) {
    // allow(may-not-terminate): each call has a smaller unit, and there are only five
    (rest, rest_wording) = finish_duration(edit clause, start, next_number, next_unit)
    return (total + rest, "{wording} {rest_wording}")
  }

  clause.go_back(before)
  check_no_loose_part(edit clause, start, unit)
  (total, wording)
}

fn is_smaller(unit: Unit, than: Unit) -> Bool { unit.kind == than.kind and unit.ticks < than.ticks }

// Refuses what looks like more of the measure that just ended in `unit`, but would be read as a
// quantity of its own: the "30 arcmin" of "to 45 deg 30 arcmin", or the "30 m" of "1 h 30 m".
fn check_no_loose_part(edit clause: Words, start: Size, unit: Unit) {
  claim clause.items == old clause.items
  claim if fails problem { grammar.points_at(problem.span, clause.items) }
  claim if succeeds { clause.position == old clause.position }

  before = clause.position
  while clause.skip_pause() {}
  if clause.next_as(units.parse_number) is not none and clause.next_unit() is some(next_unit) {
    may_be_minutes = clause.items[clause.position - 1].typed == "m" and is_smaller(:minute, unit)
    if is_smaller(next_unit, unit) or may_be_minutes {
      fail clause.problem_since(start, :loose_part)
    }
  }

  clause.go_back(before)
}

// The standard words before a number, with a space after each.
fn lead_in(kind: Kind, sense: Sense, bound: Bound) -> Text {
  limit = if bound is :exactly { "" } else { "{vocabulary.first_phrase(bound.phrases)} " }
  if kind is :duration { return "for {limit}" }
  if sense is :amount { return "by {limit}" }
  if sense_of(none, kind) != sense { return "to {limit}" }
  if bound is :exactly { "at " } else { limit }
}
