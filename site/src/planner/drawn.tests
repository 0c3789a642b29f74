// Drawn cellars and goals for the planner's tests. Some tests name their seeds, so a change to what
// one of these draws, or to the order that it draws in, gives those tests other cellars.
import random
import ../rules/cellar { Cellar }
import ../rules/helpers { aging, cellar_of, fermenting, settling }
import ../rules/request { Goal }
import ../rules/vessel { Amount, Contents, Liters }
import ../rules/wine { WineId }

// Anything may be anywhere: low vessels, settling wine in jars, vessels of a liter, retired ones.
pub fn untidy_cellar(edit rng: random.Rng) -> Cellar {
  var vessels = List<(Liters, Contents)>()
  for _ in 0..3 + rng.below(6) {
    capacity = 1 + rng.below(if rng.below(3) == 0 { 6 } else { 60 })
    (wine, liters) = (rng.below(3), capacity - rng.below(capacity) / (1 + rng.below(4)))
    vessels.push(
      (
        capacity,
        match rng.below(10) {
          0..=2 => :clean
          3 | 4 => :unwashed
          5 | 6 => aging(wine, liters)
          7 => fermenting(wine, liters)
          else => settling(wine, liters)
        },
      )
    )
  }

  var cellar = cellar_of(vessels)
  cellar.set_level(80 + rng.below(21))
  if cellar.vessels[0].is_free() and rng.below(3) == 0 { cellar.retire(0) }
  for (first, second) in [(0, 1), (3, 2), (1, 2)] {
    cellar.add_blend("Blend", :gold, first, second)
    cellar.set_permitted(cellar.wines.size - 1, rng.below(2) == 0)
  }

  cellar
}

// Settling wine nearly fills its qvevri and few others are free, so it often has to be set aside.
pub fn cramped_cellar(edit rng: random.Rng) -> Cellar {
  var vessels = List<(Liters, Contents)>()
  for _ in 0..2 + rng.below(2) {
    capacity = 60 + rng.below(100)
    vessels.push((capacity, settling(rng.below(3), capacity - rng.below(capacity / 4))))
  }

  for _ in 0..1 + rng.below(2) { vessels.push((30 + rng.below(300), :clean)) }

  var cellar = cellar_of(vessels)
  cellar.set_level(80 + rng.below(10))
  cellar
}

// 12 qvevri, 8 jars and 6 wines, with up to three blends permitted.
pub fn full_size_cellar(edit rng: random.Rng) -> Cellar {
  var vessels = List<(Liters, Contents)>()
  used = 6 + rng.below(5)
  for id in 0..20 {
    capacity = if id < 12 { 150 + 10 * rng.below(106) } else { 5 + rng.below(46) }
    wine = if id < 6 { id } else { rng.below(6) }
    contents: Contents = if id >= used {
      if rng.below(3) == 0 { :unwashed } else { :clean }
    } else if rng.below(5) == 0 {
      aging(wine, capacity - rng.below(capacity / 8))
    } else {
      settling(wine, capacity - rng.below(capacity / 3))
    }

    vessels.push((capacity, contents))
  }

  var cellar = cellar_of(vessels, wines: ["A", "B", "C", "D", "E", "F"])
  cellar.set_level([95, 95, 95, 98, 100][rng.below(5)])
  for pair in 0..rng.below(4) {
    cellar.add_blend("Blend {pair}", :gold, 2 * pair, 2 * pair + 1)
  }

  cellar
}

// Three wines that seldom fit, with up to three spare qvevri and three jars.
pub fn family_cellar(edit rng: random.Rng) -> Cellar {
  var vessels = List<(Liters, Contents)>()
  for id in 0..2 + rng.below(3) {
    capacity = 150 + rng.below(750)
    (wine, liters) = (id % 3, capacity - rng.below(capacity / 4))
    vessels.push(
      (capacity, if rng.below(5) == 0 { aging(wine, liters) } else { settling(wine, liters) })
    )
  }

  for _ in 0..1 + rng.below(3) {
    vessels.push((150 + rng.below(600), if rng.below(3) == 0 { :unwashed } else { :clean }))
  }

  for _ in 0..rng.below(4) { vessels.push((5 + rng.below(46), :clean)) }
  cellar_of(vessels)
}

// Three wines that nearly fill their vessels, of which the first two may perhaps be blended.
pub fn sized_cellar(qvevri: Int, jars: Int, edit rng: random.Rng) -> Cellar {
  var vessels = List<(Liters, Contents)>()
  for id in 0..qvevri + jars {
    capacity = if id < qvevri { 100 + rng.below(150) } else { 5 + rng.below(30) }
    liters = capacity - rng.below(capacity / 5)
    contents: Contents = match rng.below(if id < qvevri { 9 } else { 5 }) {
      0 | 1 => :clean
      2 | 3 => :unwashed
      4 => aging(rng.below(3), liters)
      5 => fermenting(rng.below(3), liters)
      else => settling(rng.below(3), liters)
    }

    vessels.push((capacity, contents))
  }

  var cellar = cellar_of(vessels)
  cellar.set_level(88 + rng.below(13))
  if rng.below(2) == 0 { cellar.add_blend("Both", :gold, 0, 1) }
  cellar
}

// Five wines that are settling or low, with three blends that share them and one blend of a blend.
// The free qvevri are sized for one wine or for two, so that there's often a choice.
pub fn blending_cellar(edit rng: random.Rng) -> Cellar {
  var vessels = List<(Liters, Contents)>()
  for wine in 0..5 {
    contents = if rng.below(5) == 0 { aging(wine, 190) } else { settling(wine, 200) }
    vessels.push((300 + rng.below(40), contents))
  }

  for _ in 0..3 + rng.below(3) {
    capacity = 190 * (1 + rng.below(2)) + rng.below(12)
    vessels.push((capacity, if rng.below(2) == 0 { :clean } else { :unwashed }))
  }

  if rng.below(4) == 0 { vessels.push((580, :clean)) }

  var cellar = cellar_of(vessels, wines: ["A", "B", "C", "D", "E"])
  for (first, second) in [(0, 1), (2, 3), (1, 2), (5, 4)] {
    cellar.add_blend("Blend", :gold, first, second)
  }

  cellar.set_permitted(5 + rng.below(4), rng.below(2) == 0)
  cellar
}

// An estimate may be anything from none of a vessel's wine to all of it.
pub fn untidy_goal(cellar: Cellar, edit rng: random.Rng) -> Goal {
  wines: List<WineId> = [0, 1, 2]
  var goal = Goal { wines: wines.filter(_ => rng.below(4) > 0) }
  for id, vessel in cellar.vessels {
    liters = vessel.liters()
    if rng.below(2) == 0 {
      goal.sediment[id] = [0, liters, rng.below(liters + 1)][rng.below(3)]
    }
  }

  goal
}

// Each wine may have no allowance, a small one, a large one or all that's in range.
pub fn allowances(wines: Size, edit rng: random.Rng) -> List<Amount> {
  List.filled_by(wines, _ => [0, rng.below(60), rng.below(500), 20_000][rng.below(4)])
}
