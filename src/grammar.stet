// What a run of words means. These are the terms of the parser's claims, and none of them runs.
// Each `is_…` is about the words from position `from` up to `to`.
import ./statement { Detail, Sense, Span }
import ./units { Kind, Number, Unit }
import ./vocabulary { Preposition, Term }
import ./words { Word }

pub spec fn is_blank(byte: u8) -> Bool { byte is ' ' | '\t' | '\r' }

// A period only ends a clause if it ends a word, so that of 2.5 doesn't.
pub spec fn ends_clause(text: [u8], at: Int) -> Bool {
  next = text.get(at + 1) else ' '
  text.get(at) is some(byte)
    and (byte is ';' | '\n' or (byte == '.' and (is_blank(next) or next is ';' | '\n')))
}

pub spec fn is_dropped(text: [u8], at: Int) -> Bool {
  text.get(at) is some(byte) and (is_blank(byte) or ends_clause(text, at))
}

pub spec fn has_byte(words: [Word], at: Int) -> Bool {
  any word in words { word.span.start <= at < word.span.end }
}

// Whether the word is just what the text has at its place.
pub spec fn is_word_of(word: Word, text: [u8]) -> Bool {
  Span { start, end } = word.span
  start < end <= text.size and word.typed == text[start..end]
}

// Whether these are words of the text, in order, with only blanks between them.
pub spec fn is_run_of(words: [Word], text: [u8]) -> Bool {
  (every word in words { is_word_of(word, text) }) and every next in 1..words.size {
    is_gap(text, words[next - 1].span.end, words[next].span.start)
  }
}

pub spec fn is_gap(text: [u8], start: Int, end: Int) -> Bool {
  0 <= start <= end <= text.size and every at in start..end { is_blank(text[at]) }
}

pub spec fn span_of(words: [Word], from: Int, to: Int) -> Span? {
  if not 0 <= from < to <= words.size { return none }
  Span { start: words[from].span.start, end: words[to - 1].span.end }
}

pub spec fn is_phrase<T: Copy + Equal + Owned>(
  words: [Word],
  from: Int,
  to: Int,
  phrases: Map<Text, T>,
  meaning: T,
) -> Bool {
  0 <= from < to <= words.size
    and phrases.get(words[from..to].map(word => word.typed.lower_ascii()).join(" ")) == meaning
}

pub spec fn is_term(words: [Word], from: Int, to: Int, term: Term) -> Bool {
  is_phrase(words, from, to, vocabulary.terms, term)
}

pub spec fn is_unit(words: [Word], from: Int, to: Int, unit: Unit) -> Bool {
  is_phrase(words, from, to, vocabulary.unit_names, unit)
    or (to == from + 1
      and words.get(from) is some(word)
      and vocabulary.unit_symbols.get(word.typed) == unit)
}

pub spec fn is_pause(words: [Word], from: Int, to: Int) -> Bool {
  to == from + 1 and words.get(from) is some(word) and (word.typed == "," or word.typed == ":")
}

pub spec fn is_measure(words: [Word], from: Int, to: Int, number: Number, unit: Unit) -> Bool {
  words.get(from) is some(word) and units.parse_number(word.typed) == number and is_unit(words, from + 1, to, unit)
}

// One or more lengths of time, as in "1 h 30 min", which add up to `total`.
pub spec fn is_duration(words: [Word], from: Int, to: Int, total: Int) -> Bool {
  decreases words.size - from

  word = words.get(from) else return false
  number = units.parse_number(word.typed) else return false
  number >= 0 and any end in from + 2..=to {
    any unit: Unit {
      rest = total - units.amount(number, unit)
      unit.kind is :duration
        and is_unit(words, from + 1, end, unit)
        and if end == to { rest == 0 } else { is_duration(words, end, to, rest) }
    }
  }
}

// "To" gives a level and "by" a change. A rate is a level by itself. A bare temperature or
// percentage could be either, so it means nothing.
pub spec fn has_sense(preposition: Preposition?, kind: Kind, sense: Sense) -> Bool {
  is_rate = kind is :turn_rate | :frequency | :power | :data_rate
  if kind is :duration { return preposition is some(:lasting) and sense is :amount }
  match preposition {
    some(:by) => sense is :amount
    some(:to) => sense is :level
    some(:at) => is_rate and sense is :level
    some(:lasting) => false
    none => kind is not :temperature | :percentage and (sense is :level) == is_rate
  }
}

pub spec fn is_value(words: [Word], from: Int, to: Int, kind: Kind, sense: Sense, value: Int) -> Bool {
  if kind is :duration { return is_duration(words, from, to, value) }
  word = words.get(from) else return false
  number = units.parse_number(word.typed) else return false
  any unit: Unit {
    unit.kind == kind
      and is_unit(words, from + 1, to, unit)
      and value == if sense is :level { units.level(number, unit) } else { units.amount(number, unit) }
  }
}

// What follows a quantity's preposition: any bound, and then its value.
pub spec fn is_quantity(words: [Word], from: Int, to: Int, preposition: Preposition?, detail: Detail) -> Bool {
  :quantity(kind, sense, bound) = detail.aspect else return false
  has_sense(preposition, kind, sense) and any number_at in from..to {
    (if number_at == from { bound is :exactly } else { is_term(words, from, number_at, :bound(bound)) })
      and is_value(words, number_at, to, kind, sense, detail.value)
  }
}
