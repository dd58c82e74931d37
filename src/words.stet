// Splits a text into clauses of words, and steps through a clause.
import ./grammar { has_byte, is_dropped, is_gap, is_run_of, is_term }
import ./statement { Span }
import ./units { Unit }
import ./vocabulary { Bound, Term }

// Why a clause couldn't be read.
pub table Reason    | advice: Str {
  unknown_word      | "This isn't a listed word or one of the mission's spacecraft."
  stray_word        | "This word doesn't belong here."
  stray_prohibition | "A prohibition has to come just before its action."
  no_action         | "A clause needs an action."
  no_spacecraft     | "A clause needs a spacecraft."
  second_action     | "A clause has one action. Start another with a semicolon."
  second_spacecraft | "A clause has one spacecraft. Start another with a semicolon."
  bad_number        | "A number such as 2.5 belongs here, with up to 15 digits before its point and 9 after."
  bad_unit          | "A number needs a listed unit. The case of a symbol matters."
  wrong_preposition | "Use `for` with a duration, `at` with a rate, and `by` or `to` with the rest."
  unsuited_quantity | "The action doesn't take this kind of quantity."
  negative_duration | "A duration can't be negative."
  bad_time          | "Write a time as 14:00, 14:00 tomorrow, 2027-03-01T14:00Z, in 20 min or T+20 min."
  too_precise       | "`in` takes whole minutes, and `T+` takes whole milliseconds."
  day_needed        | "Another time in this clause names its day, so this one has to."
  ends_before_start | "No moment fits all of this clause's times. Check their order, and name their days if they run past midnight."
  time_has_passed   | "This time has passed. Check its date and hour, and name its day if it has none. `T+` counts from the first posting."
  repeated_detail   | "The clause has already given this."
  too_many_details  | "A clause may have at most 20 quantities and times."
  repeated_clause   | "An earlier clause says the same."
  no_clauses        | "There has to be at least one clause."
  too_many_clauses  | "There may be at most 50 clauses, and a line's number counts as one. After the 51st, the rest of the text wasn't read."
  loose_part        | "If this is one quantity, give it in one unit, such as `min` for minutes. If it's two, put `by` or `to` before the second."
  cancel_in_text    | "Only a readback says `cancel` or `scrub`. To call a clause off, send a change that cancels its number."
}

pub data Problem { reason: Reason, span: Span }

pub data Word { typed: Text, span: Span }

// One clause, which has at least one word, and how many of its words have been read.
pub type Words { pub readonly items: List<Word>, pub readonly position: Size = 0 }
  claim @items.size > 0 and @position <= @items.size

// A clause ends at a semicolon, at the end of a line, or at a period that ends a word. Only blanks
// and those marks are dropped. A comma or a colon that ends a word becomes a word itself, so that
// "no, burn" isn't read as "no burn".
pub fn split_clauses(text: Str) -> List<Words> {
  claim every clause in result { clause.position == 0 and is_run_of(clause.items, text) }
  claim every at in 0..text.size {
    is_dropped(text, at) or any clause in result { has_byte(clause.items, at) }
  }

  var clauses = List<Words>(), items = List<Word>(), start = 0
  for at in 0..text.size + 1 {
    invariant 0 <= start <= at and (at <= text.size or (start == at and items.is_empty()))

    // Nothing but blanks has been skipped within the clause so far.
    invariant leads_up_to(items, text, start)
    invariant every done in 0..min(start, text.size) {
      is_dropped(text, done)
        or has_byte(items, done)
        or any clause in clauses { has_byte(clause.items, done) }
    }

    byte = text.get(at) else '\n'
    is_last_of_word = (text.get(at + 1) else ' ') is ' ' | '\t' | '\r' | '\n' | ';'
    ends_clause = byte is ';' | '\n' or (byte == '.' and is_last_of_word)
    is_pause = byte is ',' | ':' and is_last_of_word
    if not (ends_clause or is_pause or byte is ' ' | '\t' | '\r') { continue }

    if start < at { add_word(edit items, text, start, at) }
    if is_pause { push_word(edit items, text, at, at + 1) }
    if ends_clause and not items.is_empty() {
      clauses.push(Words { items: replace(edit items, []) })
    }

    start = at + 1
  }

  clauses
}

// Whether a word that begins at `start` would carry on from these.
spec fn leads_up_to(items: [Word], text: [u8], start: Int) -> Bool {
  is_run_of(items, text) and if items.last() is some(last) { is_gap(text, last.span.end, start) }
}

const numeric = ascii_set("+-.0123456789")

// A number may touch its unit, or a T+ before it, so "T+5min" is three words. A clock time or a
// date is one.
fn add_word(edit items: List<Word>, text: Str, start: Size, end: Size) {
  proved require start < end <= text.size and leads_up_to(items, text, start)
  claim leads_up_to(items, text, end)
  claim every at: Int {
    if start <= at < end or has_byte(old items, at) { has_byte(items, at) }
  }

  var rest = start
  if end - start > 2 and text.bytes[start..start + 2].equals_no_case_ascii("t+") {
    rest = start + 2
    push_word(edit items, text, start, rest)
  }

  cut = text.bytes[..end].skip(rest, numeric)
  if rest < cut < end and text[cut] != ',' and not text[cut..end].has(':') {
    push_word(edit items, text, rest, cut)
    rest = cut
  }

  push_word(edit items, text, rest, end)
}

fn push_word(edit items: List<Word>, text: Str, start: Size, end: Size) {
  proved require start < end <= text.size and leads_up_to(items, text, start)
  claim leads_up_to(items, text, end)
  claim every at: Int {
    if start <= at < end or has_byte(old items, at) { has_byte(items, at) }
  }

  items.push(Word { typed: text[start..end], span: Span { start, end } })
}

pub fn Words.is_done(self) -> Bool { @position == @items.size }

pub fn Words.go_back(edit self, position: Size) {
  require position <= @position

  @position = position
}

// Reads the next word, if `read` makes something of it. It's given the word as it was typed.
pub fn Words.next_as<T: Owned>(edit self, read: fn(Str) -> T?) -> T? {
  found = try read((try @items.get(@position)).typed)
  @position += 1
  found
}

pub fn Words.skip_pause(edit self) -> Bool {
  claim if result {
    grammar.is_pause(@items, old @position, @position)
  } else {
    @position == old @position
  }

  @next_as(word => if word is "," | ":" { some(()) } else { none }) is not none
}

// Reads the longest listed phrase that comes next, in any case.
fn Words.next_phrase<T: Copy + Equal + Owned>(edit self, phrases: Map<Text, T>) -> T? {
  claim if result is some(meaning) {
    grammar.is_phrase(@items, old @position, @position, phrases, meaning)
  } else {
    @position == old @position
  }

  ahead =
    @items[@position..].first_items(vocabulary.longest_phrase).map(word => word.typed.lower_ascii())
  for size in reverse 1..=ahead.size {
    if phrases.get(ahead[..size].join(" ")) is some(meaning) {
      @position += size
      return meaning
    }
  }

  none
}

pub fn Words.next_term(edit self) -> Term? {
  claim if result is some(term) {
    is_term(@items, old @position, @position, term)
  } else {
    @position == old @position
  }

  @next_phrase(vocabulary.terms)
}

// Reads the next term only if `pick` makes something of it.
pub fn Words.next_term_as<T: Owned>(edit self, pick: fn(Term) -> T?) -> T? {
  before = @position
  found = pick(try @next_term())
  if found is none { @position = before }
  found
}

pub fn Words.skip_term(edit self, wanted: Term) -> Bool {
  claim if result {
    is_term(@items, old @position, @position, wanted)
  } else {
    @position == old @position
  }

  @next_term_as(term => if term == wanted { some(()) } else { none }) is not none
}

pub fn Words.next_bound(edit self) -> Bound? {
  claim if result is some(found) {
    is_term(@items, old @position, @position, :bound(found))
  } else {
    @position == old @position
  }

  @next_term_as(term => if term is :bound(bound) { some(bound) } else { none })
}

pub fn Words.next_unit(edit self) -> Unit? {
  claim if result is some(unit) {
    grammar.is_unit(@items, old @position, @position, unit)
  } else {
    @position == old @position
  }

  @next_phrase(vocabulary.unit_names) else @next_as(word => vocabulary.unit_symbols.get(word))
}

pub fn Words.is_at_number(self) -> Bool {
  @items.get(@position) is some(word) and numeric.has(word.typed[0])
}

// The words that were read since that position, or if there were none, the word there.
pub fn Words.span_since(self, position: Size) -> Span {
  Span { start: @items[position].span.start, end: @items[max(position, @position - 1)].span.end }
}

// The words from that position through the next one, if that was typed with a colon. This takes in
// both halves of a "T+1:30" or a "9:", which were split in two. A colon by itself is only a pause.
pub fn Words.span_through_colon(self, position: Size) -> Span? {
  next = try @items.get(@position)
  start = @items[position].span.start
  if next.typed.has(':') and next.typed != ":" { return Span { start, end: next.span.end } }

  rest = try @items.get(@position + 1)
  is_split = rest.span.start == next.span.end
  if is_split and rest.typed.has(':') { Span { start, end: rest.span.end } } else { none }
}

pub fn Words.whole_span(self) -> Span {
  Span { start: @items[0].span.start, end: @items[@items.size - 1].span.end }
}

pub fn Words.problem_since(self, position: Size, reason: Reason) -> Problem {
  Problem { reason, span: @span_since(position) }
}

// The same, but including the next word, which is the one that couldn't be read.
pub fn Words.problem_ahead(self, position: Size, reason: Reason) -> Problem {
  last = @items[min(@position, @items.size - 1)]
  Problem { reason, span: Span { start: @items[position].span.start, end: last.span.end } }
}
