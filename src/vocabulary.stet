// The words of the restricted wording, apart from units and the names of spacecraft. Each list is
// of synonyms, in lower case, and its first phrase is the one that the service writes.

import ./units { Kind, Unit }

pub table Action  | phrases: Str {
  burn            | "burn, thrust, fire thrusters"
  burn_prograde   | "burn prograde, prograde burn"
  burn_retrograde | "burn retrograde, retrograde burn"
  raise_orbit     | "raise orbit, raise, boost"
  lower_orbit     | "lower orbit, lower"
  slew            | "slew, rotate"
  roll            | "roll"
  pitch           | "pitch"
  yaw             | "yaw"
  spin            | "spin"
  transmit        | "transmit, broadcast"
  tune            | "tune, retune"
  downlink        | "downlink, download"
  uplink          | "uplink, upload"
  image           | "image, take images, capture images"
  heat            | "heat, warm"
  cool            | "cool, chill"
  charge          | "charge, recharge"
  vent            | "vent, purge"
  deploy_arrays   | "deploy arrays, deploy solar arrays, deploy panels"
  stow_arrays     | "stow arrays, stow solar arrays, stow panels, retract arrays"
  enable_payload  | "enable payload, power on payload, turn on payload"
  disable_payload | "disable payload, power off payload, turn off payload"
  enter_safe_mode | "enter safe mode, go to safe mode"
  exit_safe_mode  | "exit safe mode, leave safe mode"
  reboot          | "reboot, restart"
}

pub fn Action.title(self) -> Str { first_phrase(@phrases) }

// The quantities that an instruction may give each action. Without this, "heat to 20 degrees" would
// be taken as an angle, and two people could agree on it with different scales in mind.
pub table takes(action: Action, kind: Kind) -> Bool {
  _                                         | :duration                           => true
  :burn or :burn_prograde or :burn_retrograde | :speed or :mass or :percentage    => true
  :raise_orbit or :lower_orbit              | :distance or :speed                 => true
  :slew or :roll or :pitch or :yaw or :spin | :angle or :turn_rate                => true
  :transmit or :tune or :downlink or :uplink | :frequency or :power or :data_rate => true
  :downlink or :uplink or :image            | :data_size                          => true
  :image                                    | :angle or :distance                 => true
  :heat or :cool                            | :temperature or :power              => true
  :charge                                   | :percentage or :power               => true
  :vent                                     | :mass or :percentage                => true
  :deploy_arrays or :stow_arrays            | :angle or :percentage               => true
  :enable_payload                           | :power                              => true
  _                                         | _                                   => false
}

// The words that introduce a quantity.
pub table Preposition | phrases: Str {
  at                  | "at"
  by                  | "by"
  to                  | "to"
  lasting             | "for, lasting"
}

pub table Bound | phrases: Str {
  exactly       | "exactly"
  at_most       | "at most, no more than, not more than"
  at_least      | "at least, no less than, not less than"
  more_than     | "more than"
  less_than     | "less than"
}

// How an action is tied to a time.
pub table Relation | phrases: Str {
  at               | "at"
  by               | "by, no later than, not later than, not after"
  not_before       | "no earlier than, not earlier than, not before"
  before           | "before, prior to"
  after            | "after"
  from             | "from, starting, starting at"
  until            | "until, till"
}

// The words within a time.
pub table TimeWord | phrases: Str {
  today            | "today"
  tomorrow         | "tomorrow"
  utc              | "utc, z, zulu"
  from_now         | "in"
  from_posting     | "t+, t +, t plus"
}

pub const prohibitions =
  "do not, don't, don’t, never, no, must not, shall not, will not, won't, won’t"

// A readback has one of these in a clause that has been called off. Each is a single word.
pub const cancellations = "cancel, scrub"

// The only words that mean nothing. A word that could change an instruction, such as "and", "then"
// or "about", must not be added here.
pub const courtesies = "please, the, i, we, will, shall, must, roger, copy, wilco"

// These may come just before a spacecraft or a date, as in "raise orbit of Aurora".
pub const links = "of, on"

// What a phrase stands for.
pub type Term =
  | action(Action)
  | preposition(Preposition)
  | bound(Bound)
  | relation(Relation)
  | time_word(TimeWord)
  | prohibition
  | courtesy
  | link

pub const longest_phrase = 4  // in words

pub const terms: Map<Text, Term> = all_terms()

fn all_terms() -> Map<Text, Term> {
  var found = Map<Text, Term>()
  for action in Action.all { add_phrases(edit found, action.phrases, Term.action(action)) }
  for word in Preposition.all {
    add_phrases(edit found, word.phrases, Term.preposition(word))
  }

  for bound in Bound.all { add_phrases(edit found, bound.phrases, Term.bound(bound)) }
  for word in TimeWord.all { add_phrases(edit found, word.phrases, Term.time_word(word)) }
  for relation in Relation.all {
    // "At" and "by" are already there, as prepositions.
    phrases = split_phrases(relation.phrases).filter(phrase => phrase is not "at" | "by")
    if not phrases.is_empty() {
      add_phrases(edit found, phrases.join(", "), Term.relation(relation))
    }
  }

  add_phrases(edit found, prohibitions, Term.prohibition)
  add_phrases(edit found, courtesies, Term.courtesy)
  add_phrases(edit found, links, Term.link)
  found
}

pub const cancel_words: Set<Text> = Set.of(split_phrases(cancellations))
pub const unit_symbols: Map<Text, Unit> = units_by(unit => Text(unit.symbols))
pub const unit_names: Map<Text, Unit> = units_by(unit => Text(unit.names))

// Each word of every phrase, in lower case. None may name a spacecraft.
pub const reserved_words: Set<Text> = Set.of(
  (terms.keys() + cancel_words.keys() + unit_symbols.keys() + unit_names.keys()).flat_map(
    phrase => phrase.words().map(word => word.lower_ascii())
  )
)

fn units_by(spellings: fn(Unit) -> Text) -> Map<Text, Unit> {
  var found = Map<Text, Unit>()
  for unit in Unit.all { add_phrases(edit found, spellings(unit), unit) }
  found
}

pub fn first_phrase(phrases: Str) -> Str { phrases.cut(',').0 }

pub fn split_phrases(phrases: Str) -> List<Text> {
  phrases.split_text(", ").map(each => Text(each))
}

// This runs as the program is built, so a mistake in a list stops the build.
fn add_phrases<T: Copy + Owned>(edit found: Map<Text, T>, phrases: Str, meaning: T) {
  for phrase in split_phrases(phrases) {
    if found.has(phrase) { panic("a phrase has two meanings") }
    if phrase.words().count() > longest_phrase { panic("a phrase is too long to be found") }
    found[phrase] = meaning
  }
}
