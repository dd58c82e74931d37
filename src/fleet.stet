// A mission's spacecraft, and the names that the wording knows them by.
import json { Json }
import ./vocabulary

pub type Name = Text
  where is_usable_name(it),
    "must be one word of up to 40 letters, digits and hyphens, which starts with a letter and isn't in the vocabulary"

pub type Aliases = List<Name> where it.size <= 10

// What a director registers.
pub data NewSpacecraft is Json { name: Name, aliases: Aliases = [] }

// The saved names are plain texts, so that a longer vocabulary can't make an old row unreadable.
pub data Spacecraft is Json { name: Text, aliases: List<Text> }

fn is_usable_name(name: Str) -> Bool {
  1 <= name.size <= 40
    and name[0].is_letter()
    and name.bytes.all(byte => byte.is_letter() or byte.is_digit() or byte == '-')
    and not vocabulary.reserved_words.has(name.lower_ascii())
}

fn Spacecraft.spellings(self) -> List<Text> { ([@name] + @aliases).map(name => name.lower_ascii()) }

// Each spacecraft's own name, by each of its spellings in lower case.
pub fn names(fleet: [Spacecraft]) -> Map<Text, Text> {
  claim every spelling, name in result {
    any spacecraft in fleet {
      spacecraft.name == name and spacecraft.spellings().has(spelling)
    }
  }

  var found = Map<Text, Text>()
  for spacecraft in fleet {
    for spelling in spacecraft.spellings() { found[spelling] = spacecraft.name }
  }

  found
}

// Returns none if one of its names is already another spacecraft's.
pub fn add(edit fleet: List<Spacecraft>, new: NewSpacecraft) -> Spacecraft? {
  spacecraft = Spacecraft { name: new.name, aliases: new.aliases.map(alias => Text(alias)) }
  taken = names(fleet)
  if spacecraft.spellings().any(spelling => taken.has(spelling)) { return none }
  fleet.push(spacecraft)
  spacecraft
}
