// The board's cards. A wine has one for each stage that some of it is at.
import ./cellar { Cellar }
import ./vessel { VesselId }
import ./wine { Stage, WineId }

pub data CardId { wine: WineId, stage: Stage }

pub data Card { id: CardId, name: Text, vessels: List<VesselId>, liters: Int }

pub fn card_for(cellar: Cellar, id: CardId) -> Card {
  wine = cellar.wines[id.wine]
  vessels = cellar.vessels_with([id.wine], id.stage)
  liters = if id.stage == :bottled {
    wine.account.bottled
  } else {
    vessels.sum(it => cellar.vessels[it].liters())
  }

  Card { id, name: wine.name, vessels, liters }
}

// A stage's cards, in the order that the family has put them. New ones come last.
pub fn cards_at(cellar: Cellar, stage: Stage, order: [CardId]) -> List<Card> {
  cards = List.filled_by(cellar.wines.size, wine => card_for(cellar, CardId { wine, stage }))
  cards.filter(card => card.liters > 0).sorted_by(card => order.find(card.id) else order.size)
}

// How many 0.75 L bottles these liters fill.
pub fn bottles(liters: Int) -> Int { liters * 4 / 3 }

expect bottles(75) == 100 and bottles(2) == 2
