import random

// Tries every way to give each vessel to one of the needs, or to none.
fn has_layout(needs: [Need], vessels: [Space]) -> Bool {
  for choice in 0..4.pow(vessels.size) {
    all_fit = needs.all(need => {
      is_held(need, vessels.filter(it => choice / 4.pow(it.vessel) % 4 == need.wines[0]))
    })

    if all_fit { return true }
  }

  false
}

fn is_held(need: Need, own: [Space]) -> Bool {
  own.sum(it => it.least) <= need.liters <= own.sum(it => it.most) + need.most_over
}

test "a layout is found just when brute force finds one, and it holds every wine" (seed: u32) {
  var rng = random.new(seed)
  needs = List.filled_by(1 + rng.below(3), wine => Need {
    wines: [wine],
    liters: 1 + rng.below(90),
    most_over: rng.below(2) * rng.below(9),
  })

  vessels = List.filled_by(6, vessel => {
    most = 1 + rng.below(if vessel < 3 { 80 } else { 20 })
    Space { vessel, least: most - rng.below(most) / 4, most, effort: 0 }
  })

  layout = lay_out(needs, Spaces { qvevri: vessels[..3], jars: vessels[3..] })
  :possible(kept) = layout else {
    expect layout == :impossible and not has_layout(needs, vessels)
    return
  }

  expect needs.all(need => is_held(need, vessels.filter(it => kept.get(it.vessel) == need.wines)))
}

test "when there are too many layouts to try, only a wine that fits nowhere rules them all out" {
  vessels = List.filled_by(30, vessel => Space { vessel, least: 100, most: 100, effort: 0 })
  (last, expected) = each((50, Layout.impossible), (200, Layout.unknown))
  odd_one: List<Space> = [Space { vessel: 30, least: 9000, most: 9000, effort: 0 }]
  needs = List.filled_by(4, wine => Need {
    wines: [wine],
    liters: if wine < 3 { 1000 } else { last },
    most_over: 0,
  })

  expect lay_out(needs, Spaces { qvevri: vessels + odd_one }) == expected
}
