// What a run of words means. These are the terms of the parser's claims, and none of them runs.
// Each `is_…` is about the words from position `from` up to `to`.
import ./statement { Span }
import ./units { Unit }
import ./vocabulary { Term }
import ./words { Word }

pub spec fn is_blank(byte: u8) -> Bool { byte is ' ' | '\t' | '\r' }

// A period only ends a clause if it ends a word, so that of 2.5 doesn't.
pub spec fn ends_clause(text: [u8], at: Int) -> Bool {
  next = text.get(at + 1) else ' '
  text.get(at) is some(byte)
    and (byte is ';' | '\n' or (byte == '.' and (is_blank(next) or next is ';' | '\n')))
}

pub spec fn is_dropped(text: [u8], at: Int) -> Bool {
  text.get(at) is some(byte) and (is_blank(byte) or ends_clause(text, at))
}

pub spec fn has_byte(words: [Word], at: Int) -> Bool {
  any word in words { word.span.start <= at < word.span.end }
}

// Whether the word is just what the text has at its place.
pub spec fn is_word_of(word: Word, text: [u8]) -> Bool {
  Span { start, end } = word.span
  start < end <= text.size and word.typed == text[start..end]
}

// Whether these are words of the text, in order, with only blanks between them.
pub spec fn is_run_of(words: [Word], text: [u8]) -> Bool {
  (every word in words { is_word_of(word, text) }) and every next in 1..words.size {
    is_gap(text, words[next - 1].span.end, words[next].span.start)
  }
}

pub spec fn is_gap(text: [u8], start: Int, end: Int) -> Bool {
  0 <= start <= end <= text.size and every at in start..end { is_blank(text[at]) }
}

pub spec fn span_of(words: [Word], from: Int, to: Int) -> Span? {
  if not 0 <= from < to <= words.size { return none }
  Span { start: words[from].span.start, end: words[to - 1].span.end }
}

pub spec fn is_phrase<T: Copy + Equal + Owned>(
  words: [Word],
  from: Int,
  to: Int,
  phrases: Map<Text, T>,
  meaning: T,
) -> Bool {
  0 <= from < to <= words.size
    and phrases.get(words[from..to].map(word => word.typed.lower_ascii()).join(" ")) == meaning
}

pub spec fn is_term(words: [Word], from: Int, to: Int, term: Term) -> Bool {
  is_phrase(words, from, to, vocabulary.terms, term)
}

pub spec fn is_unit(words: [Word], from: Int, to: Int, unit: Unit) -> Bool {
  is_phrase(words, from, to, vocabulary.unit_names, unit)
    or (to == from + 1
      and words.get(from) is some(word)
      and vocabulary.unit_symbols.get(word.typed) == unit)
}

pub spec fn is_pause(words: [Word], from: Int, to: Int) -> Bool {
  to == from + 1 and words.get(from) is some(word) and (word.typed == "," or word.typed == ":")
}
