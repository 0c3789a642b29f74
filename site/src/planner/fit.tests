import random

fn one(vessel: VesselId, least: Int, most: Int, effort: Int = 1) -> Space {
  Space { vessel, least, most, effort }
}

fn vessels_for(liters: Int) -> List<List<VesselId>> {
  qvevri: List<Space> = [one(0, 475, 500, effort: 5), one(1, 285, 300), one(2, 190, 200)]
  var known = JarSets()
  fits(liters, Spaces { qvevri, jars: [one(3, 19, 20)] }, 9, edit known).map(fit => fit.vessels())
}

expect vessels_for(480) == [[1, 2], [0]]
expect vessels_for(320) == [[1, 3]]
expect vessels_for(19) == [[3]]

// This is too much for the 300 L qvevri alone, and too little to fill the jar as well.
expect vessels_for(303).is_empty()

// Works out every amount up to `liters` that some of the vessels could hold between them.
fn can_hold(vessels: [Space], liters: Int) -> Bool {
  var is_held = List.filled_by(liters + 1, amount => amount == 0)
  for vessel in vessels {
    for others in reverse 0..liters {
      if not is_held[others] { continue }
      for amount in others + vessel.least..=min(others + vessel.most, liters) {
        is_held[amount] = true
      }
    }
  }

  is_held[liters]
}

test "however many vessels there are, wine that some of them would hold is given a fit" (
  seed: u32,
) {
  set_time_limit(120s)
  var rng = random.new(seed)
  (qvevri, level) = (rng.below(13), 90 + rng.below(11))
  vessels = List.filled_by(qvevri + rng.below(15), id => {
    most = if id < qvevri { 60 + rng.below(200) } else { 1 + rng.below(50) }
    one(id, (most * level + 99) / 100, most, effort: [-10, 0, 10, 10, 10, 22][rng.below(6)])
  })

  liters = rng.below(vessels.sum(it => it.most) + 2)
  var known = JarSets()
  spaces = Spaces { qvevri: vessels[..qvevri], jars: vessels[qvevri..] }
  found = fits(liters, spaces, 1000, edit known)
  expect found.is_empty() == not can_hold(vessels, liters)
  for fit in found {
    chosen = vessels.filter(it => fit.vessels().has(it.vessel))
    expect chosen.size == fit.vessels().size
    expect chosen.sum(it => it.least) <= liters <= chosen.sum(it => it.most)
  }
}
