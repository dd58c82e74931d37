// What one clause means, whichever words and order it was written in.
import json { Json }
import ./vocabulary { Action }

// A part of a text, as offsets in bytes. `end` is just past it.
pub data Span is Json { start: Size, end: Size }

pub fn Span.of(self, text: Str) -> Str { text[@start..@end] }

pub data Statement {
  spacecraft: Text,  // its own name, even if an alias was written
  action: Action,
  is_prohibited: Bool,
  span: Span,
  spacecraft_span: Span,
  action_span: Span,  // This includes any prohibition.
}

pub fn Statement.means_same(self, other: Statement) -> Bool {
  @spacecraft == other.spacecraft
    and @action == other.action
    and @is_prohibited == other.is_prohibited
}

// The action with its prohibition, as in "do not burn".
pub fn Statement.command(self) -> Text {
  if @is_prohibited { "do not {@action.title()}" } else { @action.title() }
}

// The statement in standard words, which read back as the same statement.
pub fn Statement.wording(self) -> Text { "{@spacecraft}: {@command()}" }
