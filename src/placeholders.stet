// Cards that stand for nobody in particular, such as GUEST.
import ./card { Card }

// What gets typed when there's no card. Whoever it stands for may be in the same group under their
// own card, so it can't count as a person.
//
// Commas are ignored in a card, so a list would pass for one long placeholder that matches nothing.
pub type Placeholder = Text
  where not it.has(','), "can't have a comma, so repeat the option for each placeholder",
    Card.parse(it) is not none, "needs an ASCII letter or digit"

const usual_placeholders: List<Text> = [
  "GUEST",
  "VISITOR",
  "N/A",
  "NaN",
  "NULL",
  "NONE",
  "UNKNOWN",
  "0",
  `\N`,
  "NIL",
  "undefined",
  "(blank)",
  "#VALUE!",
  "#REF!",
  "#NAME?",
  "#NUM!",
  "#DIV/0!",
  "#ERROR!",
]

// `own` has those that the library adds.
pub spec fn is_placeholder(card: Card, own: [Placeholder]) -> Bool {
  any text in usual_placeholders + own { Card.parse(text) == card }
}

pub fn placeholder_cards(own: [Placeholder] = []) -> Set<Card> {
  claim every card: Card { result.has(card) == is_placeholder(card, own) }

  texts = usual_placeholders + own
  cards = texts.filter_map(text => Card.parse(text))
  prove every text in texts {
    if Card.parse(text) is some(card) { cards.has(card) }
  }

  Set.of(cards)
}
