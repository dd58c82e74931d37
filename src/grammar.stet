// What a run of words means. These are the terms of the parser's claims, and none of them runs.
// Each `is_…` is about the words from position `from` up to `to`.
part proofs/grammar

import time { Date, TimeOfDay }
import ./parser { Context, Reading }
import ./statement { Detail, Sense, Span, Statement }
import ./times { Anchors }
import ./units { billion, Kind, Number, Unit }
import ./vocabulary { Action, Preposition, Relation, Term }
import ./words { Word }

pub spec fn is_blank(byte: u8) -> Bool { byte is ' ' | '\t' | '\r' }

// A period only ends a clause if it ends a word, so that of 2.5 doesn't.
pub spec fn ends_clause(text: [u8], at: Int) -> Bool {
  next = text.get(at + 1) else ' '
  text.get(at) is some(byte)
    and (byte is ';' | '\n' or (byte == '.' and (is_blank(next) or next is ';' | '\n')))
}

pub spec fn is_dropped(text: [u8], at: Int) -> Bool {
  text.get(at) is some(byte) and (is_blank(byte) or ends_clause(text, at))
}

pub spec fn has_byte(words: [Word], at: Int) -> Bool {
  any word in words { word.span.start <= at < word.span.end }
}

// Whether the word is just what the text has at its place.
pub spec fn is_word_of(word: Word, text: [u8]) -> Bool {
  Span { start, end } = word.span
  start < end <= text.size and word.typed == text[start..end]
}

// Whether these are words of the text, in order, with only blanks between them.
pub spec fn is_run_of(words: [Word], text: [u8]) -> Bool {
  (every word in words { is_word_of(word, text) }) and every next in 1..words.size {
    is_gap(text, words[next - 1].span.end, words[next].span.start)
  }
}

pub spec fn is_gap(text: [u8], start: Int, end: Int) -> Bool {
  0 <= start <= end <= text.size and every at in start..end { is_blank(text[at]) }
}

pub spec fn span_of(words: [Word], from: Int, to: Int) -> Span? {
  if not 0 <= from < to <= words.size { return none }
  Span { start: words[from].span.start, end: words[to - 1].span.end }
}

pub spec fn is_phrase<T: Copy + Equal + Owned>(
  words: [Word],
  from: Int,
  to: Int,
  phrases: Map<Text, T>,
  meaning: T,
) -> Bool {
  0 <= from < to <= words.size
    and phrases.get(words[from..to].map(word => word.typed.lower_ascii()).join(" ")) == meaning
}

pub spec fn is_term(words: [Word], from: Int, to: Int, term: Term) -> Bool {
  is_phrase(words, from, to, vocabulary.terms, term)
}

pub spec fn is_unit(words: [Word], from: Int, to: Int, unit: Unit) -> Bool {
  is_phrase(words, from, to, vocabulary.unit_names, unit)
    or (to == from + 1
      and words.get(from) is some(word)
      and vocabulary.unit_symbols.get(word.typed) == unit)
}

pub spec fn is_pause(words: [Word], from: Int, to: Int) -> Bool {
  to == from + 1 and words.get(from) is some(word) and (word.typed == "," or word.typed == ":")
}

pub spec fn is_cancellation(words: [Word], from: Int, to: Int) -> Bool {
  to == from + 1
    and words.get(from) is some(word)
    and vocabulary.cancel_words.has(word.typed.lower_ascii())
}

pub spec fn is_measure(words: [Word], from: Int, to: Int, number: Number, unit: Unit) -> Bool {
  words.get(from) is some(word)
    and units.parse_number(word.typed) == number
    and is_unit(words, from + 1, to, unit)
}

// One or more lengths of time, as in "1 h 30 min", which add up to `total`.
pub spec fn is_duration(words: [Word], from: Int, to: Int, total: Int) -> Bool {
  decreases words.size - from

  word = words.get(from) else return false
  number = units.parse_number(word.typed) else return false
  number >= 0 and any end in from + 2..=to {
    any unit: Unit {
      rest = total - units.amount(number, unit)
      unit.kind is :duration
        and is_unit(words, from + 1, end, unit)
        and if end == to { rest == 0 } else { is_duration(words, end, to, rest) }
    }
  }
}

// "To" gives a level and "by" an amount. A rate is a level by itself. A bare temperature or
// percentage could be either, so it means nothing.
pub spec fn has_sense(preposition: Preposition?, kind: Kind, sense: Sense) -> Bool {
  is_rate = kind is :turn_rate | :frequency | :power | :data_rate
  if kind is :duration { return preposition is some(:lasting) and sense is :amount }
  match preposition {
    some(:by) => sense is :amount
    some(:to) => sense is :level
    some(:at) => is_rate and sense is :level
    some(:lasting) => false
    none => kind is not :temperature | :percentage and (sense is :level) == is_rate
  }
}

pub spec fn is_value(
  words: [Word],
  from: Int,
  to: Int,
  kind: Kind,
  sense: Sense,
  value: Int,
) -> Bool {
  if kind is :duration { return is_duration(words, from, to, value) }
  word = words.get(from) else return false
  number = units.parse_number(word.typed) else return false
  any unit: Unit {
    unit.kind == kind
      and is_unit(words, from + 1, to, unit)
      and value
        == if sense is :level { units.level(number, unit) } else { units.amount(number, unit) }
  }
}

// What follows a quantity's preposition: any bound, and then its value.
pub spec fn is_quantity(
  words: [Word],
  from: Int,
  to: Int,
  preposition: Preposition?,
  detail: Detail,
) -> Bool {
  :quantity(kind, sense, bound) = detail.aspect else return false
  has_sense(preposition, kind, sense) and any number_at in from..to {
    (if number_at == from {
      bound is :exactly
    } else {
      is_term(words, from, number_at, :bound(bound))
    }) and is_value(words, number_at, to, kind, sense, detail.value)
  }
}

// A day, or no words at all if `day` is none.
pub spec fn is_day(words: [Word], from: Int, to: Int, anchors: Anchors, day: Date?) -> Bool {
  date = day else return from == to
  days_ahead = date.day_number() - time.date(anchors.sent_at).day_number()
  (days_ahead == 0 and is_term(words, from, to, :time_word(:today)))
    or (days_ahead == 1 and is_term(words, from, to, :time_word(:tomorrow)))
    or ((from == to - 1 or is_term(words, from, to - 1, :link))
      and words.get(to - 1) is some(word)
      and Date.parse(word.typed) == date)
}

// "In" counts from the minute that the text was sent, and "T+" from that of the posting.
pub spec fn is_relative(words: [Word], from: Int, to: Int, anchors: Anchors, ms: Int) -> Bool {
  any number_at in from..to {
    (is_term(words, from, number_at, :time_word(:from_now))
        and is_duration(words, number_at, to, (ms - minute_ms(anchors.sent_at)) * billion))
      or (is_term(words, from, number_at, :time_word(:from_posting))
        and is_duration(words, number_at, to, (ms - minute_ms(anchors.posted_at)) * billion))
  }
}

spec fn minute_ms(moment: Moment) -> Int { moment.ms() - moment.ms().floor_mod(60_000) }

pub spec fn ms_at(date: Date, clock: TimeOfDay) -> Int {
  (((date.day_number() * 24 + clock.hour) * 60 + clock.minute) * 60 + clock.second) * 1_000
    + clock.ms
}

// Whether the text is HH:MM, HH:MM:SS or that with up to three decimals, and then perhaps a z.
pub spec fn spells_clock(text: [u8], clock: TimeOfDay) -> Bool {
  size = if text.last() == 'z' { text.size - 1 } else { text.size }
  size is 5 | 8 | 10..=12
    and (every at in 0..size {
      match at {
        2 | 5 => text[at] == ':'
        8 => text[at] == '.'
        else => '0' <= text[at] <= '9'
      }
    })
    and clock.hour == 10 * digit_at(text, 0, size) + digit_at(text, 1, size)
    and clock.minute == 10 * digit_at(text, 3, size) + digit_at(text, 4, size)
    and clock.second == 10 * digit_at(text, 6, size) + digit_at(text, 7, size)
    and clock.ms
      == 100 * digit_at(text, 9, size) + 10 * digit_at(text, 10, size) + digit_at(text, 11, size)
}

// A digit that's left off the end is a zero.
spec fn digit_at(text: [u8], at: Int, size: Int) -> Int {
  if 0 <= at < size <= text.size { text[at] - '0' } else { 0 }
}

// Whether the text is a date and a clock time, as in 2027-03-01t14:00z.
pub spec fn spells_timestamp(text: [u8], ms: Int) -> Bool {
  (day, rest) = text.cut('t')
  text.last() == 'z'
    and rest is some(clock_text)
    and Date.parse(day) is some(date)
    and any clock: TimeOfDay { spells_clock(clock_text, clock) and ms == ms_at(date, clock) }
}

pub spec fn is_clock(words: [Word], from: Int, to: Int, clock: TimeOfDay) -> Bool {
  words.get(from) is some(word)
    and spells_clock(word.typed.lower_ascii(), clock)
    and (to == from + 1 or is_term(words, from + 1, to, :time_word(:utc)))
}

// A clock time, with its day before or after it unless one was given already. No day means today.
pub spec fn is_clock_time(
  words: [Word],
  from: Int,
  to: Int,
  anchors: Anchors,
  given_day: Date?,
  ms: Int,
) -> Bool {
  any start in from..to {
    any end in start + 1..=to {
      any clock: TimeOfDay {
        any day: Date? {
          is_clock(words, start, end, clock)
            and ms == ms_at(day else time.date(anchors.sent_at), clock)
            and if given_day is not none {
              day == given_day and start == from and end == to
            } else {
              (end == to and is_day(words, from, start, anchors, day))
                or (start == from and is_day(words, end, to, anchors, day))
            }
        }
      }
    }
  }
}

pub spec fn is_point(
  words: [Word],
  from: Int,
  to: Int,
  anchors: Anchors,
  given_day: Date?,
  ms: Int,
) -> Bool {
  is_clock_time(words, from, to, anchors, given_day, ms)
    or (given_day is none and is_relative(words, from, to, anchors, ms))
    or (given_day is none
      and to == from + 1
      and words.get(from) is some(word)
      and spells_timestamp(word.typed.lower_ascii(), ms))
}

// No words at all mean "at".
pub spec fn is_relation(words: [Word], from: Int, to: Int, relation: Relation) -> Bool {
  is_term(words, from, to, :relation(relation))
    or (relation is :at and (from == to or is_term(words, from, to, :preposition(:at))))
    or (relation is :by and is_term(words, from, to, :preposition(:by)))
}

// Any day, any relation, and then a point in time.
pub spec fn is_time(words: [Word], from: Int, to: Int, anchors: Anchors, detail: Detail) -> Bool {
  :time(relation) = detail.aspect else return false
  any relation_at in from..to {
    any point_at in relation_at..to {
      any day: Date? {
        is_day(words, from, relation_at, anchors, day)
          and is_relation(words, relation_at, point_at, relation)
          and is_point(words, point_at, to, anchors, day, detail.value)
      }
    }
  }
}

// A moment, in halves of a millisecond, so that there's one between any two times.
pub spec data Instant { halves: Int }

pub spec fn allows(detail: Detail, moment: Instant) -> Bool {
  :time(relation) = detail.aspect else return true
  own = 2 * detail.value
  match relation {
    :at => moment.halves == own
    :by => moment.halves <= own
    :from | :not_before => moment.halves >= own
    :after => moment.halves > own
    :before | :until => moment.halves < own
  }
}

pub spec fn have_moment(details: [Detail]) -> Bool {
  any moment: Instant {
    every detail in details { allows(detail, moment) }
  }
}

// Whether some moment fits all of its times, and none of them is before the minute of `now`, except
// for the start of a window.
pub spec fn is_timely(statement: Statement, now: Moment) -> Bool {
  have_moment(statement.details) and every detail in statement.details {
    if detail.aspect is :time(relation) and relation is not :from | :after | :not_before {
      detail.value >= minute_ms(now)
    }
  }
}

// What one part of a clause contributes to it.
pub type Meaning =
  | nothing
  | spacecraft(Text)
  | command(Action, is_prohibited: Bool)
  | cancellation
  | detail(Detail)

// Only a pause or a listed courtesy means nothing.
pub spec fn is_nothing(words: [Word], from: Int, to: Int) -> Bool {
  is_pause(words, from, to) or is_term(words, from, to, :courtesy)
}

pub spec fn is_part(words: [Word], from: Int, to: Int, context: Context, meaning: Meaning) -> Bool {
  0 <= from < to <= words.size and match meaning {
    :nothing => is_nothing(words, from, to)
    :spacecraft(name) => context.fleet.get(words[to - 1].typed.lower_ascii()) == name
      and (from == to - 1 or is_term(words, from, to - 1, :link))
    :command(action, false) => is_term(words, from, to, :action(action))
    :command(action, true) => any action_at in from..to {
      is_term(words, from, action_at, :prohibition)
        and is_term(words, action_at, to, :action(action))
    }
    :cancellation =>
      is_cancellation(words, from, to) and not context.fleet.has(words[from].typed.lower_ascii())
    :detail(detail) => span_of(words, from, to) == detail.span
      and is_detail(words, from, to, context.anchors, detail)
  }
}

spec fn is_detail(words: [Word], from: Int, to: Int, anchors: Anchors, detail: Detail) -> Bool {
  is_time(words, from, to, anchors, detail)
    or is_quantity(words, from, to, none, detail)
    or any rest in from..to {
      any word: Preposition {
        is_term(words, from, rest, :preposition(word))
          and is_quantity(words, rest, to, word, detail)
      }
    }
}

pub data Piece { from: Int, to: Int, meaning: Meaning }
pub spec data Pieces { all: List<Piece> }

// Whether the pieces are parts that follow on from each other, from the first word up to `to`. So
// each of those words is in exactly one.
pub spec fn are_parts(pieces: [Piece], words: [Word], to: Int, context: Context) -> Bool {
  (if pieces.last() is some(last) { pieces[0].from == 0 and last.to == to } else { to == 0 })
    and (every next in 1..pieces.size { pieces[next].from == pieces[next - 1].to })
    and every piece in pieces { is_part(words, piece.from, piece.to, context, piece.meaning) }
}

// Whether the statement has this piece, at its place.
pub spec fn has_piece(statement: Statement, words: [Word], piece: Piece) -> Bool {
  span = span_of(words, piece.from, piece.to)
  match piece.meaning {
    :nothing => true
    :spacecraft(name) => name == statement.spacecraft and span == statement.spacecraft_span
    :command(action, is_prohibited) => action == statement.action
      and is_prohibited == statement.is_prohibited
      and span == statement.action_span
    :cancellation => statement.is_cancelled and span == statement.cancel_span
    :detail(detail) => statement.details.has(detail)
  }
}

// Whether the words are wholly made of parts, and the statement has all of those and nothing else.
pub spec fn says(words: [Word], context: Context, statement: Statement) -> Bool {
  span_of(words, 0, words.size) == statement.span and any pieces: Pieces {
    are_parts(pieces.all, words, words.size, context)
      and (every piece in pieces.all { has_piece(statement, words, piece) })
      and (any piece in pieces.all { piece.meaning is :spacecraft(_) })
      and (any piece in pieces.all { piece.meaning is :command(_, _) })
      and statement.is_cancelled == (statement.cancel_span is not none)
      and (not statement.is_cancelled or any piece in pieces.all { piece.meaning is :cancellation })
      and every detail in statement.details {
        any piece in pieces.all { piece.meaning == :detail(detail) }
      }
  }
}

pub spec fn says_nothing(words: [Word], context: Context) -> Bool {
  any pieces: Pieces {
    are_parts(pieces.all, words, words.size, context)
      and every piece in pieces.all { piece.meaning is :nothing }
  }
}

// Whether the span begins and ends with some of these words.
pub spec fn points_at(span: Span, words: [Word]) -> Bool {
  (any word in words { word.span.start == span.start })
    and any word in words { word.span.end == span.end }
}

pub spec fn is_read(words: [Word], context: Context, reading: Reading) -> Bool {
  says_nothing(words, context)
    or any statement in reading.statements { says(words, context, statement) }
}

pub spec fn is_reported(words: [Word], reading: Reading) -> Bool {
  any problem in reading.problems {
    points_at(problem.span, words) or problem.reason is :too_many_clauses
  }
}

// Whether the word at that position belongs to a listed phrase, or is a number or a time. This
// doesn't use the grammar, so it would notice a form that was added there to let any word through.
pub spec fn is_known(words: [Word], at: Int) -> Bool {
  word = words.get(at) else return false
  lower = word.typed.lower_ascii()
  is_pause(words, at, at + 1)
    or is_cancellation(words, at, at + 1)
    or units.parse_number(word.typed) is not none
    or Date.parse(word.typed) is not none
    or (any clock: TimeOfDay { spells_clock(lower, clock) })
    or (any ms: Int { spells_timestamp(lower, ms) })
    or any from in 0..=at {
      any to in at + 1..=words.size {
        (any term: Term { is_term(words, from, to, term) })
          or any unit: Unit { is_unit(words, from, to, unit) }
      }
    }
}

pub proof fn no_unknown_word_is_read(words: [Word], context: Context, reading: Reading) {
  require is_read(words, context, reading)
  claim every at, word in words {
    is_known(words, at) or context.fleet.has(word.typed.lower_ascii())
  }

  prove every pieces: Pieces {
    if are_parts(pieces.all, words, words.size, context) {
      are_known_or_named(words, 0, words.size, context)
    }
  } by {
    pieces_are_known(pieces.all, words, words.size, context)
  }
}
