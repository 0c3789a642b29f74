// Divides an amount of wine among vessels.
import ./act { Act, Pour }
import ./cellar { Cellar }
import ./vessel { Amount, VesselId }
import ./wine { Stage }

// Liters that a vessel is to hold, to give or to get.
pub data Share { vessel: VesselId, liters: Int }

// A vessel that someone has picked, and the liters for it if they've said how many.
pub data Choice { vessel: VesselId, liters: Amount? = none }

// Gives each choice the liters that were typed for it, and divides the rest of `total` among the
// others. Whatever doesn't fit is left out.
pub fn share_out(cellar: Cellar, total: Int, choices: [Choice], stage: Stage) -> List<Share> {
  claim result.size == choices.size
  claim every i, choice in choices {
    result[i].vessel == choice.vessel
      and (choice.liters is none or choice.liters == result[i].liters)
  }

  var spare = max(total - choices.sum(choice => choice.liters else 0), 0)
  open =
    choices.filter(choice => choice.liters is none).map(choice => cellar.vessels[choice.vessel])

  // If there's enough aging wine to bring every vessel to the level, that comes first.
  needed = open.sum(vessel => vessel.shortfall(cellar.level))
  reaches_level = stage == :aging and needed <= spare
  var room_left = open.sum(vessel => vessel.room())
  if reaches_level {
    spare -= needed
    room_left -= needed
  }

  choices.map(choice => {
    if choice.liters is some(liters) { return Share { vessel: choice.vessel, liters } }
    vessel = cellar.vessels[choice.vessel]
    first = if reaches_level { vessel.shortfall(cellar.level) } else { 0 }
    room = vessel.room() - first
    extra = if room == 0 { 0 } else { min(room, spare * room / room_left) }
    spare -= extra
    room_left -= room
    Share { vessel: choice.vessel, liters: first + extra }
  })
}

// Always pairs the largest amounts that are left, which keeps the pours few.
pub fn pours(take giving: List<Share>, take getting: List<Share>, stage: Stage) -> List<Act> {
  require giving.sum(share => share.liters) == getting.sum(share => share.liters)
  claim every act in result { act is :pour(pour) and pour.stage == stage }
  claim if (every share in old giving { share.liters >= 0 }) {
    result.sum(act => act.liters()) == (old giving).sum(share => share.liters)
  }

  var acts = List<Act>()
  while getting.any(share => share.liters > 0) {
    invariant giving.sum(share => share.liters) == getting.sum(share => share.liters)
    invariant if (every share in old giving { share.liters >= 0 }) {
      (every share in giving { share.liters >= 0 })
        and acts.sum(act => act.liters()) + giving.sum(share => share.liters)
          == (old giving).sum(share => share.liters)
    }

    giving.sort_by(share => -share.liters)
    getting.sort_by(share => -share.liters)
    liters = min(giving[0].liters, getting[0].liters)
    acts.push(:pour(Pour { from: giving[0].vessel, to: getting[0].vessel, liters, stage }))
    giving[0].liters -= liters
    getting[0].liters -= liters
  }

  acts
}
