// Lemmas for `no_unknown_word_is_read`, which show it of each form in turn.
part of grammar

spec fn are_known(words: [Word], from: Int, to: Int) -> Bool {
  every at in from..to { is_known(words, at) }
}

spec fn are_known_or_named(words: [Word], from: Int, to: Int, context: Context) -> Bool {
  every at in from..to {
    is_known(words, at)
      or (words.get(at) is some(word) and context.fleet.has(word.typed.lower_ascii()))
  }
}

proof fn terms_are_known(words: [Word], from: Int, to: Int, term: Term) {
  about is_term(words, from, to, term)
  claim if is_term(words, from, to, term) { are_known(words, from, to) }
}

proof fn units_are_known(words: [Word], from: Int, to: Int, unit: Unit) {
  about is_unit(words, from, to, unit)
  claim if is_unit(words, from, to, unit) { are_known(words, from, to) }
}

proof fn durations_are_known(words: [Word], from: Int, to: Int, total: Int) {
  about is_duration(words, from, to, total)

  decreases words.size - from

  claim if is_duration(words, from, to, total) { are_known(words, from, to) }

  if words.get(from) is some(word) and units.parse_number(word.typed) is some(number) {
    prove every end in from + 2..=to {
      every unit: Unit {
        if is_duration(words, end, to, total - units.amount(number, unit)) {
          are_known(words, end, to)
        }
      }
    } by {
      durations_are_known(words, end, to, total - units.amount(number, unit))
    }
  }
}

proof fn quantities_are_known(
  words: [Word],
  from: Int,
  to: Int,
  preposition: Preposition?,
  detail: Detail,
) {
  about is_quantity(words, from, to, preposition, detail)
  claim if is_quantity(words, from, to, preposition, detail) { are_known(words, from, to) }
}

proof fn days_are_known(words: [Word], from: Int, to: Int, anchors: Anchors, day: Date?) {
  about is_day(words, from, to, anchors, day)
  claim if is_day(words, from, to, anchors, day) { are_known(words, from, to) }
}

proof fn clock_times_are_known(
  words: [Word],
  from: Int,
  to: Int,
  anchors: Anchors,
  given_day: Date?,
  ms: Int,
) {
  about is_clock_time(words, from, to, anchors, given_day, ms)
  claim if is_clock_time(words, from, to, anchors, given_day, ms) { are_known(words, from, to) }
}

proof fn times_are_known(words: [Word], from: Int, to: Int, anchors: Anchors, detail: Detail) {
  about is_time(words, from, to, anchors, detail)
  claim if is_time(words, from, to, anchors, detail) { are_known(words, from, to) }
}

proof fn pieces_are_known(pieces: [Piece], words: [Word], to: Int, context: Context) {
  claim if are_parts(pieces, words, to, context) { are_known_or_named(words, 0, to, context) }

  if are_parts(pieces, words, to, context) and pieces.last() is some(last) {
    pieces_are_known(pieces[..pieces.size - 1], words, last.from, context)
    prove are_known_or_named(words, last.from, last.to, context) by { cases last.meaning }
  }
}
