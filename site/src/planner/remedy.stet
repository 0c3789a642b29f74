// When no sequence is found, looks for small changes after which one is.
import ../rules/allowances { Allowances }
import ../rules/cellar { Cellar }
import ../rules/vessel { FillLevel, Liters }
import ../rules/wine { WineId }
import ./route { Goal }
import ./search { is_easily_solved, least_allowances }

const level_drops = [1, 2, 3, 5, 10]
const jar_sizes: List<Liters> = [5, 10, 20, 50]

pub type Remedy = lower_level(FillLevel) | leave_out(WineId) | bottle(Allowances) | add_jar(Liters)

pub fn remedies(cellar: Cellar, goal: Goal) -> List<Remedy> {
  var found = List<Remedy>()
  levels = level_drops.filter_map(drop => FillLevel.of(cellar.level - drop))
  if levels.first_where(it => works_at(copy cellar, goal, it)) is some(level) {
    found.push(:lower_level(level))
  }

  // Leaving out the only wine is no help, unless there's other work that it holds up.
  if goal.wines.size > 1 or not cellar.low_vessels().is_empty() {
    for wine in goal.wines {
      if works_without(cellar, copy goal, [wine]) { found.push(:leave_out(wine)) }
    }
  }

  if least_allowances(cellar, goal) is some(least) { found.push(:bottle(least)) }

  if jar_sizes.first_where(it => works_with_jar(copy cellar, goal, it)) is some(size) {
    found.push(:add_jar(size))
  }

  found
}

fn works_at(take cellar: Cellar, goal: Goal, level: FillLevel) -> Bool {
  cellar.set_level(level)
  is_easily_solved(cellar, goal)
}

fn works_without(cellar: Cellar, take goal: Goal, wines: [WineId]) -> Bool {
  goal.wines.retain(wine => not wines.has(wine))
  is_easily_solved(cellar, goal)
}

fn works_with_jar(take cellar: Cellar, goal: Goal, size: Liters) -> Bool {
  cellar.add_vessel("Spare", :jar, size)
  is_easily_solved(cellar, goal)
}
