// A planned transfer as it really went, since nobody knows the sediment until the wine is off it.
import ./act { Act, Pour }
import ./cellar { Cellar }
import ./plan { Step, after_step }
import ./vessel { Amount, Liters }

// The step's acts with these amounts in place of their own. A vessel that the step was to empty is
// still emptied, and whatever is missing from it is recorded as a loss.
pub fn amended(cellar: Cellar, step: Step, amounts: [Amount]) -> List<Act> {
  var acts = List<Act>()
  for i, act in step.acts {
    liters = Liters.of(amounts[i]) else continue
    acts.push(match act {
      :pour(pour) => :pour(Pour { ..pour, liters })
      :remove(from, _, fate) => :remove(from, liters, fate)
      else => act
    })
  }

  (planned, actual) = (after_step(cellar, step.acts), after_step(cellar, acts))
  for id, vessel in actual.vessels {
    if planned.vessels[id].is_free() and vessel.lot() is some(lot) {
      acts.push(:remove(id, lot.liters, :loss))
    }
  }

  acts
}
