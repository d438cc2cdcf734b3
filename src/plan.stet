// A handler's plan: where to be, and what to say, as the collie picks each obstacle.
import ./collie { Cue }
import ./course { Number }
import ./field { Field }
import ./grid { Cell }
import ./refusal { Refusal, refusal }

pub const max_cues = 3

pub data Card { cue: Cue, leg: Number }

pub type Plan { pub readonly spots: List<Cell> = [], pub readonly cards: List<Card> = [] }
  // A handler spends three cards at most. No card is spent twice, and no leg gets two.
  claim @cards.size <= 3
  claim every i in 0..@cards.size {
    every j in 0..i {
      @cards[i].cue != @cards[j].cue and @cards[i].leg != @cards[j].leg
    }
  }

// The handler stays at the start, and says nothing.
pub fn empty() -> Plan { Plan {} }

// If the path is short, the handler stays at its last spot.
pub fn Plan.spot_for(self, field: Field, leg: Number) -> Cell {
  @spots.get(leg - 1) else (@spots.last() else field.course.start())
}

pub fn Plan.cue_for(self, leg: Number) -> Cue? {
  claim if result is some(cue) { @cards.has(Card { cue, leg }) }
  claim every card in @cards {
    if card.leg == leg { result == card.cue }
  }

  @cards.first_where(card => card.leg == leg)?.cue
}

pub fn Plan.set_path(edit self, field: Field, spots: [Cell]) fails Refusal {
  if spots.size > course.obstacle_count {
    fail refusal("A path has one spot for each obstacle, so {course.obstacle_count} at most.")
  }

  for i, spot in spots {
    if not field.ground.is_grass(spot) { fail refusal("You can't stand on {spot}.") }
    if i > 0 and not field.ground.connects(spots[i - 1], spot) {
      fail refusal("You can't get from {spots[i - 1]} to {spot}.")
    }
  }

  @spots = copy spots
}

// This replaces any card that's already on that leg.
pub fn Plan.add_card(edit self, card: Card) fails Refusal {
  claim if succeeds { @cards.has(card) } else { identical(self, old self) }

  others = @cards.filter(other => other.leg != card.leg)
  if others.first_where(other => other.cue == card.cue) is some(spent) {
    fail refusal(
      "Your {card.cue.name} card is on {spent.leg}. Take it back with: uncue {spent.leg}"
    )
  }

  if others.size >= max_cues {
    fail refusal("You can only spend {max_cues} cards. Take one back with: uncue NUMBER")
  }

  @cards = others + [card]
}

pub fn Plan.remove_card(edit self, leg: Number) fails Refusal {
  if @cue_for(leg) is none { fail refusal("You have no cue for {leg}.") }
  @cards.retain(card => card.leg != leg)
}

pub fn Plan.describe(self, field: Field) -> Text {
  var text = "Your plan, with {@cards.size} of {max_cues} cards spent:"
  for leg in 1..=course.obstacle_count {
    text.add("\n  for {field.numbered(leg)}, be at {@spot_for(field, leg)}")
    if @cue_for(leg) is some(cue) { text.add(" and call \"{cue.name}\"") }
  }

  text
}

// One line, in the words that a player would type.
pub fn Plan.summary(self) -> Text {
  path = if @spots.is_empty() { "no path" } else { "path {@spots.map(spot => "{spot}").join(" ")}" }
  cues = @cards.sorted_by(card => card.leg).map(card => ", cue {card.cue.name} {card.leg}")
  path + cues.join("")
}
