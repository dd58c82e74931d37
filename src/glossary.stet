// The route that lists the wording. It's made from the parser's own tables.
import json { Json }
import server/http { Anyone }
import server/verbs { Verbs }
import ./units { Kind, Unit }
import ./vocabulary { Action, Bound, Preposition, Relation, split_phrases, TimeWord }

pub fn add_routes(edit router: http.Router<Text>) { router.read("GET /vocabulary", show) }

type Synonyms = List<Text>

data ActionEntry is Json { phrases: Synonyms, takes: List<Text> }
data UnitEntry is Json { measures: Text, symbols: Synonyms, names: Synonyms }

data Glossary is Json {
  actions: List<ActionEntry>,
  prohibitions: Synonyms,
  cancellations: Synonyms,
  prepositions: List<Synonyms>,
  bounds: List<Synonyms>,
  units: List<UnitEntry>,
  time_relations: List<Synonyms>,
  time_words: List<Synonyms>,
  links: Synonyms,
  courtesies: Synonyms,
}

fn show(_: Anyone) -> Glossary {
  Glossary {
    actions: Action.all.map(action => ActionEntry {
      phrases: split_phrases(action.phrases),
      takes: Kind.all.filter(kind => vocabulary.takes(action, kind)).map(kind => Text(kind.title)),
    }),
    prohibitions: split_phrases(vocabulary.prohibitions),
    cancellations: split_phrases(vocabulary.cancellations),
    prepositions: Preposition.all.map(each => split_phrases(each.phrases)),
    bounds: Bound.all.map(each => split_phrases(each.phrases)),
    units: Unit.all.map(unit => UnitEntry {
      measures: unit.kind.title,
      symbols: split_phrases(unit.symbols),
      names: split_phrases(unit.names),
    }),
    time_relations: Relation.all.map(each => split_phrases(each.phrases)),
    time_words: TimeWord.all.map(each => split_phrases(each.phrases)),
    links: split_phrases(vocabulary.links),
    courtesies: split_phrases(vocabulary.courtesies),
  }
}
