// A mission's spacecraft, and the names that the wording knows them by.
import json { Json }
import ./vocabulary

pub type Name = Text
  where is_usable_name(it),
    "must be one word of up to 40 letters, digits and hyphens, which starts with a letter and isn't in the vocabulary"

pub type Aliases = List<Name> where it.size <= 10

// What a director registers.
pub data NewSpacecraft is Json { name: Name, aliases: Aliases = [] }

// The saved names are plain texts, so that a longer vocabulary can't make an old row unreadable.
pub data Spacecraft is Json { name: Text, aliases: List<Text> }

fn is_usable_name(name: Str) -> Bool {
  1 <= name.size <= 40
    and name[0].is_letter()
    and name.bytes.all(byte => byte.is_letter() or byte.is_digit() or byte == '-')
    and not vocabulary.reserved_words.has(name.lower_ascii())
}

// Whether that's its name or one of its aliases, in lower case.
spec fn Spacecraft.answers_to(self, spelling: Text) -> Bool {
  @name.lower_ascii() == spelling or any alias in @aliases { alias.lower_ascii() == spelling }
}

spec fn share_no_spelling(fleet: [Spacecraft]) -> Bool {
  every later in 0..fleet.size {
    every earlier in 0..later {
      every spelling: Text {
        not (fleet[earlier].answers_to(spelling) and fleet[later].answers_to(spelling))
      }
    }
  }
}

fn Spacecraft.spellings(self) -> List<Text> {
  claim every spelling: Text { result.has(spelling) == @answers_to(spelling) }

  ([@name] + @aliases).map(name => name.lower_ascii())
}

// Each spacecraft's own name, by each of its spellings in lower case.
pub fn names(fleet: [Spacecraft]) -> Map<Text, Text> {
  claim every spelling, name in result {
    any spacecraft in fleet { spacecraft.name == name and spacecraft.answers_to(spelling) }
  }

  claim every spacecraft in fleet {
    every spelling: Text {
      if spacecraft.answers_to(spelling) {
        result.has(spelling)
          and if share_no_spelling(fleet) { result.get(spelling) == spacecraft.name }
      }
    }
  }

  var found = Map<Text, Text>()
  for spacecraft in fleet {
    for spelling in spacecraft.spellings() { found[spelling] = spacecraft.name }
  }

  found
}

// Returns none if one of its names is already another spacecraft's.
pub fn add(edit fleet: List<Spacecraft>, new: NewSpacecraft) -> Spacecraft? {
  claim if result is some(added) {
    added.name == new.name and added.aliases == new.aliases and fleet == old fleet + [added]
  } else {
    fleet == old fleet
  }

  claim if share_no_spelling(old fleet) { share_no_spelling(fleet) }

  // A spacecraft is only refused for a clash.
  claim if result is none {
    any other in fleet {
      other.answers_to(new.name.lower_ascii())
        or any alias in new.aliases { other.answers_to(alias.lower_ascii()) }
    }
  }

  spacecraft = Spacecraft { name: new.name, aliases: new.aliases.map(alias => Text(alias)) }
  taken = names(fleet)
  if spacecraft.spellings().any(spelling => taken.has(spelling)) { return none }
  fleet.push(spacecraft)
  spacecraft
}
