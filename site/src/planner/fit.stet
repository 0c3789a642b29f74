// Finds sets of vessels that an amount of wine would fill properly.
import ../rules/vessel { VesselId }

// A large cellar has too many sets to try, so this many of the cheapest are followed up, with just
// enough of the others that no amount loses its fit.
const max_sets = 200

// Other wines may need the same jars, so the search is offered a few ways to hold a remainder.
const jar_choices = 3

// Vessels that can hold from `least` to `most` liters together. `effort` ranks one set against
// another, and is negative where using a vessel saves the work of emptying it.
pub data Fit { vessels: List<VesselId> = [], least: Int = 0, most: Int = 0, effort: Int = 0 }

fn Fit.plus(self, other: Fit) -> Fit {
  Fit {
    vessels: @vessels + other.vessels,
    least: @least + other.least,
    most: @most + other.most,
    effort: @effort + other.effort,
  }
}

// Ways to hold exactly `liters` in some of the qvevri, with jars for the remainder. The cheapest
// comes first, and there's always one if any set of these vessels would do.
pub fn fits(liters: Int, qvevri: [Fit], jars: [Fit]) -> List<Fit> {
  jar_sets = sets_within(jars, 0, liters)
  var found = List<Fit>()
  for main in sets_within(qvevri, liters - jars.sum(jar => jar.most), liters) {
    var choices = 0
    for rest in jar_sets {
      if main.least + rest.least <= liters <= main.most + rest.most {
        found.push(main.plus(rest))
        choices += 1
        if choices == jar_choices { break }
      }
    }
  }

  found.sort_by(fit => (fit.effort, fit.most))
  found
}

// The sets that can hold some amount from `low` to `high`, cheapest first.
fn sets_within(vessels: [Fit], low: Int, high: Int) -> List<Fit> {
  var sets: List<Fit> = [Fit {}]
  var room_to_come = vessels.sum(vessel => vessel.most)
  for vessel in vessels.sorted_by(vessel => -vessel.most) {
    room_to_come -= vessel.most
    for i in 0..sets.size {
      if sets[i].least + vessel.least <= high { sets.push(sets[i].plus(vessel)) }
    }

    sets.retain(set => set.most + room_to_come >= low)
    keep_cheapest(edit sets)
  }

  sets
}

// Sets that hold the same amounts in as many vessels are alike, so one of them will do.
fn keep_cheapest(edit sets: List<Fit>) {
  var seen = Set<(Int, Int, Int)>()
  sets.sort_by(set => set.effort)
  sets.retain(set => seen.add((set.least, set.most, set.vessels.size)))
  if sets.size <= max_sets { return }
  others = fewest_covering(sets[max_sets..])
  sets.truncate(max_sets)
  sets.append(others.sorted_by(set => set.effort))
}

// As few of the sets as can hold every amount that any of them can.
fn fewest_covering(sets: [Fit]) -> List<Fit> {
  var kept = List<Fit>()

  // The last that's kept is the one that holds most, of the sets that reach down to `needed`.
  var needed = -1
  for set in sets.sorted_by(set => set.least) {
    reach = kept.last()?.most else -1
    if set.most <= reach { continue }
    if set.least <= needed { _ = kept.pop() } else { needed = max(reach + 1, set.least) }
    kept.push(set)
  }

  kept
}
