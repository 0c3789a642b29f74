import random
import ./helpers { aging, cellar_of }
import ./vessel { Contents, Liters }

test "shares that are worked out place all that fits, and reach the level if they can" (seed: u32) {
  var rng = random.new(seed), vessels = List<(Liters, Contents)>()
  for _ in 0..rng.below(6) {
    capacity = 1 + rng.below(if rng.below(2) == 0 { 5 } else { 300 })
    liters = 1 + rng.below(capacity)
    vessels.push((capacity, if rng.below(2) == 0 { :clean } else { aging(0, liters) }))
  }

  var cellar = cellar_of(vessels)
  cellar.set_level(80 + rng.below(21))
  room = cellar.vessels.sum(it => it.room())
  needed = cellar.vessels.sum(it => it.shortfall(cellar.level))
  total = [rng.below(room + 3), needed, room][rng.below(3)]
  choices = List.filled_by(vessels.size, vessel => Choice { vessel })

  shares = share_out(cellar, total, choices, :aging)
  expect shares.sum(share => share.liters) == min(total, room)
  for share in shares {
    vessel = cellar.vessels[share.vessel]
    expect 0 <= share.liters <= vessel.room()
    expect total < needed
      or (vessel.liters() + share.liters) * 100 >= vessel.capacity * cellar.level
  }
}
