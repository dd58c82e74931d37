// What one clause means, whichever words and order it was written in.
import json { Json }
import ./units { Kind }
import ./vocabulary { Action, Bound, Relation }

// A part of a text, as offsets in bytes. `end` is just past it.
pub data Span is Json { start: Size, end: Size }

pub fn Span.of(self, text: Str) -> Str { text[@start..@end] }

// Whether a quantity is how much to do, as in "by 5 deg", or where to end up, as in "to 5 deg".
pub type Sense = amount | level

// What a detail says something about. A clause has at most one detail for each.
pub type Aspect = quantity(Kind, Sense, Bound) | time(Relation)

pub fn Aspect.title(self) -> Str {
  match self {
    :quantity(kind, _, _) => kind.title
    :time(_) => "time"
  }
}

pub data Detail {
  aspect: Aspect,
  value: i128,    // in billionths of its kind's tick, or for a time in ms since 1970
  wording: Text,  // in standard words, but in the writer's unit
  span: Span,
}

pub data Statement {
  spacecraft: Text,  // its own name, even if an alias was written
  action: Action,
  is_prohibited: Bool,
  details: List<Detail>,
  span: Span,
  spacecraft_span: Span,
  action_span: Span,  // This includes any prohibition.
  is_cancelled: Bool = false,
  cancel_span: Span? = none,  // where a readback says so
}

pub fn Statement.has(self, wanted: Detail) -> Bool {
  @details.any(detail => detail.aspect == wanted.aspect and detail.value == wanted.value)
}

pub fn Statement.has_aspect(self, aspect: Aspect) -> Bool {
  @details.any(detail => detail.aspect == aspect)
}

pub spec fn are_distinct(details: [Detail]) -> Bool {
  every later in 0..details.size {
    every earlier in 0..later { details[earlier].aspect != details[later].aspect }
  }
}

pub fn Statement.means_same(self, other: Statement) -> Bool {
  @spacecraft == other.spacecraft
    and @action == other.action
    and @is_prohibited == other.is_prohibited
    and @is_cancelled == other.is_cancelled
    and @details.all(detail => other.has(detail))
    and other.details.all(detail => @has(detail))
}

// The action with its prohibition, as in "do not burn".
pub fn Statement.command(self) -> Text {
  if @is_prohibited { "do not {@action.title()}" } else { @action.title() }
}

// The command with its cancellation, as in "cancel do not burn".
pub fn Statement.full_command(self) -> Text { @cancel_prefix() + @command() }

fn Statement.cancel_prefix(self) -> Text {
  if @is_cancelled { "cancel " } else { "" }
}

// The statement in standard words, which read back as the same statement.
pub fn Statement.wording(self) -> Text {
  var text = "{@cancel_prefix()}{@spacecraft}: {@command()}"
  for detail in @details { text.add(" {detail.wording}") }
  text
}
