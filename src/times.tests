import ./parser { Context }
import ./samples { context, moment, problems, standard }

// The samples are sent at 09:05:40 on 2027-03-01, about an instruction that was posted at 09:00:12.
test "absolute and relative forms of one time are the same" {
  written = each(
    "at 09:30",
    "09:30:00Z",
    "at 09:30 UTC today",
    "today at 09:30",
    "on 2027-03-01 at 09:30 zulu",
    "at 2027-03-01 09:30",
    "at 09:30 on 2027-03-01",
    "at 2027-03-01T09:30:00.000Z",
    "in 25 minutes",
    "in 1500s",
    "at T+30 min",
    "t+0.5h",
    "at T + 29 min 60 s",
  )

  expect standard("{written} burn Aurora") == "Aurora: burn at 2027-03-01T09:30:00Z"
  expect standard("burn {written} on Aurora") == "Aurora: burn at 2027-03-01T09:30:00Z"
}

test "a time keeps its relation" {
  for relation in Relation.all {
    for phrase in vocabulary.split_phrases(relation.phrases) {
      expect standard("burn Aurora {phrase} 06:00 tomorrow")
        == "Aurora: burn {vocabulary.first_phrase(relation.phrases)} 2027-03-02T06:00:00Z"
    }
  }
}

test "times and quantities share their prepositions" {
  expect standard("slew Aurora by 5 deg by 10:00 at 1 deg/s at T+1.5 s for 2 min")
    == "Aurora: slew by 5 deg by 2027-03-01T10:00:00Z at 1 deg/s at 2027-03-01T09:00:01.5Z for 2 min"
}

test "a time that could be misread is refused" {
  expect problems("burn Aurora before") == "bad_time: before"
  expect problems("burn Aurora tomorrow") == "bad_time: tomorrow"
  expect problems("burn Aurora at tomorrow") == "bad_number: at tomorrow"
  expect problems("burn Aurora tomorrow in 5 min") == "bad_time: tomorrow in"
  expect problems("burn Aurora at 10:00 pm") == "unknown_word: pm"
  expect problems("burn Aurora at 10:00 EST") == "unknown_word: EST"
  expect problems("burn Aurora in 30 m") == "bad_time: in 30 m"
  expect problems("burn Aurora in 90 s") == "too_precise: in 90 s"
  expect problems("burn Aurora at T+0.0001 s") == "too_precise: at T+0.0001 s"
  expect problems("burn Aurora in -5 min") == "negative_duration: in -5 min"
  expect problems("burn Aurora in 999999999999999 days") == "bad_time: in 999999999999999 days"
  expect problems("burn Aurora at 10:00 in 2 h") == "repeated_detail: in 2 h"
  expect problems("burn Aurora UTC") == "stray_word: UTC"
}

test "a malformed time is refused, and never rounded" {
  written = each(
    "24:00",
    "9:30",
    "0930",
    "10:00:60",
    "10:00:00.0001",
    "10:00+01:00",
    "2027-02-30T10:00Z",
    "2027-03-01T10:00",
    "2027-03-01T10:00+01:00",
  )

  expect problems("burn Aurora after {written}") == "bad_time: after {written}"
}

// Only a time can follow "after", so that shows which words are times.
test "a word with a colon after at or by is read as a time, or else is a bad time" {
  lead = each("at", "BY")
  for head in ["", "-", "x", "T+", "2027-03-02T", "2027-02-30T"] {
    for hour in ["", "9", "10", "24", "1h", "2,5"] {
      for rest in ["0", "30", "60", "30:15", ":30", "30z", "30pm", "30?", "30+01:00"] {
        word = "{head}{hour}:{rest}"
        is_time = problems("burn Aurora after {word}") == ""
        for is_instruction in [false, true] {
          expect problems("burn Aurora {lead} {word}", is_instruction)
            == if is_time { "" } else { "bad_time: {lead} {word}" }
        }
      }
    }
  }
}

test "a colon that ends a word is a pause, unless it cuts a time short" {
  expect problems("burn Aurora at 9: 30") == "bad_time: at 9:"
  expect problems("at 9:30: burn Aurora") == "bad_time: at 9:30"
  expect problems("slew Aurora by: 5 deg") == "bad_number: by:"
  for lead in ["at 09:30", "at 2027-03-02T09:30Z", "at T+5min", "at 2.2GHz", "by 5 W"] {
    expect problems("{lead}: transmit Aurora") == ""
  }
}

test "a clause's times have to make sense together" {
  expect problems("burn Aurora tomorrow from 10:00 until 12:00") == "day_needed: until 12:00"
  expect problems("burn Aurora from 23:00 until 01:00") == "ends_before_start: until 01:00"
  expect problems("burn Aurora from 23:00 today until 01:00 tomorrow") == ""
}

// Why a director may not send that text, and the words to blame.
fn refusals(text: Str) -> Text { problems(text, is_instruction: true) }

test "only a readback may give a time that has passed without its day" {
  expect refusals("burn Aurora at 09:04") == "time_has_passed: at 09:04"
  expect refusals("burn Aurora from 09:04") == "time_has_passed: from 09:04"
  expect refusals("burn Aurora at 09:05") == ""
  expect problems("burn Aurora at 09:04") == ""
}

const starts = [
  "from", "starting", "starting at", "after", "not before", "no earlier than", "not earlier than",
]

test "only a start or a readback may give a time before this minute, however it's written" {
  passed = [
    "09:04 today",
    "today 09:04:59.999",
    "09:04 on 2027-03-01",
    "2027-02-28 23:59",
    "2026-03-01T14:00Z",
    "0000-01-01T00:00Z",
    "T+0 s",
    "T+4 min 59.999 s",
  ]

  to_come = ["09:05", "09:05 today", "00:00 tomorrow", "9999-12-31T23:59Z", "T+5 min", "in 0 min"]
  for lead in Relation.all.flat_map(relation => vocabulary.split_phrases(relation.phrases)) {
    for point in passed {
      expect refusals("burn Aurora {lead} {point}")
        == if starts.has(lead) { "" } else { "time_has_passed: {lead} {point}" }
      expect problems("burn Aurora {lead} {point}") == ""
    }

    for point in to_come { expect refusals("burn Aurora {lead} {point}") == "" }
  }

  for point in passed {
    expect refusals("burn Aurora {point}") == "time_has_passed: {point}"
  }
}

test "a time that has passed is found among others" {
  for other in ["from 08:00 today", "from 10:00 today", "after 10:00 today", "by T+1 h", "5 m/s"] {
    expect refusals("burn Aurora {other} until 2026-03-01T14:00Z")
      == "time_has_passed: until 2026-03-01T14:00Z"
    expect refusals("slew Aurora; burn Aurora until T+1 min, {other}")
      == "time_has_passed: until T+1 min"
  }

  // These most likely mean tomorrow, so they're refused for leaving out their day.
  expect refusals("burn Aurora from 23:00 until 01:00") == "ends_before_start: until 01:00"
  expect refusals("burn Aurora before 01:00 after 23:00") == "ends_before_start: before 01:00"
  expect refusals("burn Aurora tomorrow from 06:00 until 08:00") == "day_needed: until 08:00"
}

table fits(relation: Relation, is_earlier: Bool, is_later: Bool) -> Bool {
  :at                  | false | false => true
  :by                  | _     | false => true
  :from or :not_before | false | _     => true
  :after               | _     | true  => true
  :before or :until    | true  | _     => true
  _                    | _     | _     => false
}

// Each relation is left out, or has one of three hours, and is written with any of its synonyms.
test "a director's times are refused just if no moment fits them, and a readback's are read" {
  for choice in 0..4.pow(Relation.all.size) {
    var hours = Map<Relation, Int>(), parts = List<Text>()
    for at, relation in Relation.all {
      digit = (choice >> (2 * at)) & 3
      if digit == 0 { continue }
      phrases = vocabulary.split_phrases(relation.phrases)
      hours[relation] = 9 + digit
      parts.insert(choice % (parts.size + 1), "{phrases[choice % phrases.size]} {9 + digit}:00")
    }

    has_moment = List
      .filled_by(48, half_hours => half_hours)
      .any(
        half_hours => hours.all(
          (relation, hour) => fits(relation, half_hours < 2 * hour, half_hours > 2 * hour)
        )
      )

    text = "burn Aurora {parts.join(" ")}"
    expect refusals(text).cut(':').0 == if has_moment { "" } else { "ends_before_start" }
    is_backward =
      hours.get(:from) is some(from) and hours.get(:until) is some(until) and until <= from
    expect problems(text).cut(':').0 == if is_backward { "ends_before_start" } else { "" }
  }
}

test "an until that isn't after its from is blamed before any other end" {
  expect refusals("burn Aurora by 10:00 from 23:00 until 11:00") == "ends_before_start: until 11:00"
  expect refusals("burn Aurora by 10:00 after 23:00 until 11:00") == "ends_before_start: by 10:00"
}

test "a window may be as short as times can tell" {
  expect refusals("burn Aurora after 10:00 before 10:00:00.001") == ""
  expect refusals("burn Aurora from 10:00:00.001 by 10:00") == "ends_before_start: by 10:00"
}

test "after midnight, yesterday's tomorrow is today" {
  posted_at = moment("2027-12-31T23:50:00Z")
  before = Context { ..context(), anchors: Anchors { sent_at: posted_at, posted_at } }
  after = Context { ..context(), anchors: Anchors { sent_at: posted_at + 15m, posted_at } }
  told = parser.parse("burn Aurora at 00:10 tomorrow", before).statements[0]
  expect parser.parse("burn Aurora at 00:10", after).statements[0].means_same(told)
  expect not parser.parse("burn Aurora at 00:10 tomorrow", after).statements[0].means_same(told)
}

// The claims say what an accepted time means, but not that a good one is accepted.
test "each minute of the next day is accepted in every form" {
  for minute in 0..24 * 60 {
    clock = "{(minute / 60).zero_pad(2)}:{(minute % 60).zero_pad(2)}"
    forms: List<Text> = [
      "{clock} tomorrow",
      "2027-03-02T{clock}Z",
      "T+15 h {minute} min",
      "in {minute + 15 * 60 - 5} min",
    ]

    for form in forms {
      expect standard("burn Aurora {form}") == "Aurora: burn at 2027-03-02T{clock}:00Z"
    }
  }
}
