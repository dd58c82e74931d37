import ./samples { context, problems, standard }
import ./vocabulary

test "a clause may use any order, case, synonym and alias" {
  text = each(
    "burn Aurora",
    "AURORA: Burn.",
    "Roger. I will fire thrusters on au-1",
    "Aurora, please thrust",
  )
  expect standard(text) == "Aurora: burn"
}

test "every listed phrase names its own action" {
  for action in Action.all {
    for phrase in vocabulary.split_phrases(action.phrases) {
      expect standard("{phrase} Aurora") == "Aurora: {action.title()}"
    }
  }
}

test "clauses end at semicolons, periods and line ends" {
  expect standard("burn Aurora;slew Aurora. roll Aurora\r\n\nyaw Aurora;;")
    == "Aurora: burn; Aurora: slew; Aurora: roll; Aurora: yaw"
}

test "a prohibition covers just the action after it" {
  for phrase in vocabulary.split_phrases(vocabulary.prohibitions) {
    expect standard("{phrase} burn Aurora; slew Aurora") == "Aurora: do not burn; Aurora: slew"
  }
}

test "a prohibition that isn't on an action is refused" {
  expect problems("no, burn Aurora") == "stray_prohibition: no"
  expect problems("do not\nburn Aurora") == "stray_prohibition: do not"
  expect problems("do not never burn Aurora") == "stray_prohibition: do not"
  expect problems("burn Aurora never") == "stray_prohibition: never"
}

test "a clause has exactly one spacecraft and one action" {
  expect problems("burn") == "no_spacecraft: burn"
  expect problems("the Aurora") == "no_action: the Aurora"
  expect problems("burn Aurora, Borealis") == "second_spacecraft: Borealis"
  expect problems("burn Aurora\nfor 5 s") == "no_action: for 5 s"
  expect problems("burn, do not slew Aurora") == "second_action: do not slew"
}

test "unknown words are pointed out in each clause" {
  expect problems("burn Aurorra; slew Aurora; then roll Aurora")
    == "unknown_word: Aurorra; unknown_word: then"
  expect problems("burn Aurora?") == "unknown_word: Aurora?"
  expect problems("burn Аurora") == "unknown_word: Аurora"  // The first letter is Cyrillic.
  expect problems("burn Aurora on") == "stray_word: on"
}

test "a text needs a clause, and may not repeat one" {
  expect problems("") == "no_clauses: "
  expect problems("Roger, wilco.") == "no_clauses: Roger, wilco."
  expect problems("burn Aurora; au-1 thrust") == "repeated_clause: au-1 thrust"
}

test "a text has no clause just if it has only courtesies, pauses and blanks" (picks: List<u8>) {
  fillers =
    vocabulary.split_phrases(vocabulary.courtesies) + ["ROGER", "", ",", ":", ".", ";", "\n"]
  parts = picks.map(pick => fillers[Int(pick) % fillers.size])
  expect parse(parts.join(" "), context()).has_no_clause()
  for word in ["burn Aurora", "Aurora", "scrub", "no", "5", "on", "ok", "?"] {
    at = parts.size / 2
    expect not parse("{parts[..at].join(" ")} {word} {parts[at..].join(" ")}", context())
      .has_no_clause()
  }
}

test "a text has at most 50 clauses" {
  orders = Action.all.flat_map(action => ["{action.title()} Aurora", "{action.title()} Borealis"])
  expect problems(orders[..50].join(";")) == ""
  expect problems(orders[..51].join(";")).starts_with("too_many_clauses")
  expect problems(orders.join(";")).starts_with("too_many_clauses")
}

test "any text gives a statement or a problem, which points inside it" (text: Text) {
  reading = parse(text, context())
  expect reading.statements.size + reading.problems.size > 0
  for problem in reading.problems { expect text.contains(problem.span.of(text)) }
}

test "an instruction's quantities have to suit its action" {
  directing = Context { ..context(), is_instruction: true }
  text = each(
    "heat Aurora to 20 degrees",
    "burn Aurora 5 m",
    "raise Aurora to 5 W",
    "reboot Aurora 1 kg",
  )
  expect parse(text, directing).problems.map(problem => problem.reason) == [:unsuited_quantity]
  expect parse("heat Aurora to 20 °C at 5 W for 1 h", directing).problems == []
}

test "turning a spacecraft on isn't taken for slewing it" {
  expect problems("do not turn on Aurora") == "stray_prohibition: do not"
  expect problems("turn on Aurora") == "unknown_word: turn"
}

test "a readback may have a cancel word between any two parts of a clause" {
  word = each("cancel", "scrub", "Scrub,", "CANCEL:")
  parts: List<Text> = ["do not burn", "on Aurora", "1 m/s", "for 1 h 30 min", "at 10:00"]
  for at in 0..=parts.size {
    text = "{parts[..at].join(" ")} {word} {parts[at..].join(" ")}; slew Aurora"
    expect standard(text)
      == "cancel Aurora: do not burn by 1 m/s for 1 h 30 min at 2027-03-01T10:00:00Z; Aurora: slew"
  }
}

test "a cancel word that's alone, repeated or prohibited is refused" {
  expect problems("burn Aurora; cancel") == "no_action: cancel"
  expect problems("Roger, scrub. burn Aurora") == "no_action: Roger, scrub"
  expect problems("cancel scrub burn Aurora") == "repeated_detail: scrub"
  expect problems("cancel burn Aurora, cancel") == "repeated_detail: cancel"
  for phrase in vocabulary.split_phrases(vocabulary.prohibitions) {
    expect problems("{phrase} cancel burn Aurora") == "stray_prohibition: {phrase}"
    expect problems("burn Aurora, {phrase} scrub") == "stray_prohibition: {phrase}"
  }
}

test "a director's text may not have a cancel word, wherever it's put" {
  word = each("cancel", "SCRUB")
  expect problems(word, is_instruction: true) == "cancel_in_text: {word}"
  parts = "do not burn on Aurora by 1 m/s at 10:00".words().map(part => Text(part))
  for at in 0..=parts.size {
    text = "slew Aurora; {parts[..at].join(" ")} {word} {parts[at..].join(" ")}"
    expect problems(text, is_instruction: true) == "cancel_in_text: {word}"
  }
}

test "a spacecraft that was named Scrub before the word was reserved keeps its name" {
  var older = context()
  older.fleet["scrub"] = "Scrub"
  expect parse("reboot Scrub; cancel roll scrub", older).statements.map(each => each.wording())
    == ["Scrub: reboot", "cancel Scrub: roll"]
  expect parse("scrub roll Aurora", older).problems.map(each => each.reason) == [:second_spacecraft]
  expect parse("reboot Scrub", Context { ..older, is_instruction: true }).problems == []
}
