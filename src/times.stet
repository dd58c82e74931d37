// Reads times, such as "at 14:00", "tomorrow before 06:30Z", "in 20 min" and "until T+1 h". Each
// becomes an exact moment in UTC, so it doesn't matter which form two people chose.
import time { Date, TimeOfDay, Timestamp }
import ./grammar
import ./quantities
import ./statement { Detail, Span }
import ./units { billion }
import ./vocabulary { Relation, Term }
import ./words { Problem, Words }

// What relative times count from. Only the minute of each matters.
pub data Anchors {
  sent_at: Moment,    // when this text was sent, for "in 20 min", "today" and "tomorrow"
  posted_at: Moment,  // when the instruction was first posted, which is T
}

// Whether a time was a clock time, and if so whether it said which day.
type Form = relative | with_day | without_day

pub type WrittenTime { pub readonly detail: Detail, form: Form }

// Returns none, and reads nothing, if a time doesn't come next.
pub fn parse(edit clause: Words, anchors: Anchors) -> WrittenTime? {
  claim clause.items == old clause.items
  claim if fails problem { grammar.points_at(problem.span, clause.items) }
  claim if succeeds and result is none { clause.position == old clause.position }
  claim if succeeds and result is some(written) {
    grammar.is_time(clause.items, old clause.position, clause.position, anchors, written.detail)
      and grammar.span_of(clause.items, old clause.position, clause.position) == written.detail.span
  }

  start = clause.position
  day = parse_day(edit clause, anchors)
  relation = clause.next_term_as(relation_of)
  if relation is some(:at | :by) { check_not_mistyped(clause, start) }
  if parse_point(edit clause, start, day, anchors) is some((moment, form)) {
    chosen = relation else Relation.at
    detail = Detail {
      aspect: :time(chosen),
      value: moment.ms(),
      wording: "{vocabulary.first_phrase(chosen.phrases)} {Timestamp.of(moment)}",
      span: clause.span_since(start),
    }

    return WrittenTime { detail, form }
  }

  // "At" and "by" may begin a quantity instead.
  if day is not none or relation is not none | some(:at | :by) {
    fail clause.problem_ahead(start, :bad_time)
  }

  clause.go_back(start)
  none
}

// Refuses a next word that has a colon and isn't a time, or it would be taken for a bad number.
fn check_not_mistyped(clause: Words, start: Size) {
  claim if fails problem { grammar.points_at(problem.span, clause.items) }

  span = clause.span_through_colon(start) else return
  typed = clause.items[clause.position].typed
  if parse_clock(typed) is none and parse_timestamp(typed) is none {
    fail Problem { reason: :bad_time, span }
  }
}

fn relation_of(term: Term) -> Relation? {
  match term {
    :relation(relation) => relation
    :preposition(:at) => Relation.at
    :preposition(:by) => Relation.by
    else => none
  }
}

// `given_day` is a day that came before the relation.
fn parse_point(
  edit clause: Words,
  start: Size,
  given_day: Date?,
  anchors: Anchors,
) -> (Moment, Form)? {
  claim clause.items == old clause.items
  claim if fails problem { grammar.points_at(problem.span, clause.items) }
  claim if succeeds and result is some((moment, _)) {
    clause.position > old clause.position
      and grammar.is_point(
        clause.items,
        old clause.position,
        clause.position,
        anchors,
        given_day,
        moment.ms(),
      )
  }

  if given_day is none {
    if parse_relative(edit clause, start, anchors) is some(moment) { return (moment, :relative) }
    if clause.next_as(parse_timestamp) is some(moment) { return (moment, :with_day) }
  }

  parse_clock_time(edit clause, given_day, anchors)
}

fn parse_clock_time(edit clause: Words, given_day: Date?, anchors: Anchors) -> (Moment, Form)? {
  claim clause.items == old clause.items
  claim if result is some((moment, _)) {
    grammar.is_clock_time(
      clause.items,
      old clause.position,
      clause.position,
      anchors,
      given_day,
      moment.ms(),
    )
  }

  var day = given_day else parse_day(edit clause, anchors)
  spec start = clause.position
  clock = try clause.next_as(parse_clock)
  _ = clause.skip_term(:time_word(:utc))
  prove grammar.is_clock(clause.items, start, clause.position, clock)
  if day is none { day = parse_day(edit clause, anchors) }

  moment = (day else time.date(anchors.sent_at)).at(clock)
  prove moment.ms() == grammar.ms_at(day else time.date(anchors.sent_at), clock)
  (moment, if day is none { :without_day } else { :with_day })
}

fn parse_relative(edit clause: Words, start: Size, anchors: Anchors) -> Moment? {
  claim clause.items == old clause.items
  claim if fails problem { grammar.points_at(problem.span, clause.items) }
  claim if succeeds and result is none { clause.position == old clause.position }
  claim if succeeds and result is some(moment) {
    grammar.is_relative(clause.items, old clause.position, clause.position, anchors, moment.ms())
  }

  is_from_now = clause.skip_term(:time_word(:from_now))
  if not is_from_now and not clause.skip_term(:time_word(:from_posting)) { return none }

  // "In 30 s" would depend on the second at which it was sent, which nobody could restate.
  (anchor, step_ms) = if is_from_now { (anchors.sent_at, 60_000) } else { (anchors.posted_at, 1) }
  amount = quantities.parse_duration(edit clause, start)
  if amount % (step_ms * billion) != 0 { fail clause.problem_since(start, :too_precise) }

  ms = minute_of(anchor).ms() + amount / billion
  if ms > time.max_millis { fail clause.problem_since(start, :bad_time) }
  Moment.from_ms(Int(ms))
}

pub fn minute_of(moment: Moment) -> Moment {
  Moment.from_ms(moment.ms().floor_div(60_000) * 60_000)
}

fn parse_day(edit clause: Words, anchors: Anchors) -> Date? {
  claim clause.items == old clause.items and clause.position >= old clause.position
  claim grammar.is_day(clause.items, old clause.position, clause.position, anchors, result)

  today = time.date(anchors.sent_at)
  if clause.skip_term(:time_word(:today)) { return today }
  if clause.skip_term(:time_word(:tomorrow)) {
    return today.plus_days(1) else panic("the clock is past the year 9999")
  }

  before = clause.position
  _ = clause.skip_term(:link)
  date = clause.next_as(word => Date.parse(word))
  if date is none { clause.go_back(before) }
  date
}

fn parse_clock(word: Str) -> TimeOfDay? {
  claim if result is some(clock) { grammar.spells_clock(word.lower_ascii(), clock) }

  lower = word.lower_ascii()
  digits = lower.trim_suffix("z")

  // The library would drop what's finer than a millisecond.
  if digits.size > "00:00:00.000".size { return none }
  TimeOfDay.parse(digits)
}

// Reads 2027-03-01T14:00Z. The Z is required, since without it that form means local time.
fn parse_timestamp(word: Str) -> Moment? {
  claim if result is some(moment) { grammar.spells_timestamp(word.lower_ascii(), moment.ms()) }

  lower = word.lower_ascii()
  if not lower.ends_with("z") { return none }
  (date, clock) = lower.cut('t')
  (try Date.parse(date)).at(try parse_clock(try clock))
}

// Each `find_…` below returns the words to blame for one fault in a clause's times. parser.stet
// says who is refused for which, and in what order.

// A time before the current minute, which can't have meant another day. A window may be open
// already, so its start doesn't count.
pub fn find_surely_passed(times: [WrittenTime], anchors: Anchors) -> Span? {
  find_passed(
    times,
    anchors,
    each => each.form is not :without_day
      and each.detail.aspect is not :time(:from | :after | :not_before),
  )
}

// A director who writes "at 00:10" at 23:50 means tomorrow, and has to say so.
pub fn find_passed_without_day(times: [WrittenTime], anchors: Anchors) -> Span? {
  find_passed(times, anchors, each => each.form is :without_day)
}

fn find_passed(times: [WrittenTime], anchors: Anchors, counts: fn(WrittenTime) -> Bool) -> Span? {
  now = minute_of(anchors.sent_at).ms()
  times.first_where(each => counts(each) and each.detail.value < now)?.detail.span
}

// A clock time with no day, beside one that has its day. In "tomorrow from 10:00 until 12:00", the
// second time would be today's.
pub fn find_left_out_day(times: [WrittenTime]) -> Span? {
  if not times.any(each => each.form is :with_day) { return none }
  times.first_where(each => each.form is :without_day)?.detail.span
}

// `find_end_before_start` covers this fault too, but might blame another of the clause's ends.
pub fn find_until_not_after_from(times: [WrittenTime]) -> Span? {
  from = try times.first_where(each => each.detail.aspect == :time(:from))
  until = try times.first_where(each => each.detail.aspect == :time(:until))
  if until.detail.value <= from.detail.value { until.detail.span } else { none }
}

// A time that ends before another starts, so that no moment fits them all.
pub fn find_end_before_start(details: [Detail]) -> Span? {
  claim if result is none { grammar.have_moment(details) }

  start = details.filter_map(earliest).max() else i128.min_value()
  if details.first_where(each => latest(each) is some(end) and end < start) is some(ended) {
    return ended.span
  }

  prove every detail in details { grammar.allows(detail, grammar.Instant { halves: start }) }
  none
}

// These two return the first and last moments that a time allows, if it sets such a limit. They're
// in halves of a millisecond, so that "after" and "before" can leave out just their own moment.
fn earliest(detail: Detail) -> i128? {
  match detail.aspect {
    :time(:at | :from | :not_before) => 2 * detail.value
    :time(:after) => 2 * detail.value + 1
    else => none
  }
}

fn latest(detail: Detail) -> i128? {
  match detail.aspect {
    :time(:at | :by) => 2 * detail.value
    :time(:before | :until) => 2 * detail.value - 1
    else => none
  }
}
