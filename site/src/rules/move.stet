// A card's move as someone describes it, and the acts that it comes to.
import ./act { Act }
import ./cellar { Cellar }
import ./laws { all_removed }
import ./shares { Choice, Share, pours, share_out }
import ./vessel { Amount, Liters, VesselId }
import ./wine { Stage }

// `liters` leave the vessel, and they include the sediment and the loss.
pub data Draw { vessel: VesselId, liters: Liters, sediment: Amount = 0, loss: Amount = 0 }

fn Draw.clear_liters(self) -> Int { @liters - @sediment - @loss }

pub data Move { draws: List<Draw>, stage: Stage, choices: List<Choice> = [] }

pub type Mistake =
  | no_source
  | too_much_waste(VesselId)
  | unplaced(liters: Int)
  | overplaced(liters: Int)

pub fn Move.clear_liters(self) -> Int { @draws.sum(draw => draw.clear_liters()) }

pub fn Move.shares(self, cellar: Cellar) -> List<Share> {
  share_out(cellar, @clear_liters(), @choices, @stage)
}

pub fn Move.acts(self, cellar: Cellar) -> List<Act> {
  // What was entered as sediment, as lost and as clear wine leaves the vessels as just that.
  claim if succeeds {
    result.sum(act => act.liters()) == @draws.sum(draw => draw.liters)
  }

  claim if succeeds {
    all_removed(result, :sediment) == @draws.sum(draw => draw.sediment)
  }

  claim if succeeds { all_removed(result, :loss) == @draws.sum(draw => draw.loss) }
  claim if succeeds {
    all_removed(result, :bottles) == if @stage == :bottled { clear(@draws) } else { 0 }
  }

  if @draws.is_empty() { fail Mistake.no_source }
  for draw in @draws {
    if draw.clear_liters() < 0 { fail Mistake.too_much_waste(draw.vessel) }
  }

  var acts = List<Act>()
  if @stage != :bottled {
    check_placed(@clear_liters(), @shares(cellar))
    giving = @draws.map(draw => Share { vessel: draw.vessel, liters: draw.clear_liters() })
    acts = pours(giving, @shares(cellar), @stage)
  }

  for at, draw in @draws {
    invariant all_removed(acts, :bottles)
      == if @stage == :bottled { clear(@draws[..at]) } else { 0 }
    invariant acts.sum(act => act.liters())
      == @draws[..at].sum(it => it.liters)
        + if @stage == :bottled { 0 } else { clear(@draws[at..]) }

    if @stage == :bottled and draw.clear_liters() > 0 {
      acts.push(:remove(draw.vessel, draw.clear_liters(), :bottles))
    }

    if draw.sediment > 0 { acts.push(:remove(draw.vessel, draw.sediment, :sediment)) }
    if draw.loss > 0 { acts.push(:remove(draw.vessel, draw.loss, :loss)) }
  }

  acts
}

spec fn clear(draws: [Draw]) -> Int { draws.sum(draw => draw.liters - draw.sediment - draw.loss) }

// Fails unless the shares come to exactly `total`.
pub fn check_placed(total: Int, shares: [Share]) {
  claim succeeds == (shares.sum(share => share.liters) == total)

  placed = shares.sum(share => share.liters)
  if placed < total { fail Mistake.unplaced(total - placed) }
  if placed > total { fail Mistake.overplaced(placed - total) }
}
