// Works out transfers that blend only what's left over. Each wine in the pool gets vessels of its
// own, and their remainders share one more. Two shared vessels would be no better, since their
// wines could be exchanged until one of them was unblended.
import ../rules/act { Act }
import ../rules/allowances { Allowances }
import ../rules/cellar { Cellar }
import ../rules/shares { Share, pours }
import ../rules/vessel { VesselId }
import ../rules/wine { WineId }
import ./fit { JarSets, Space, fits }
import ./transfer {
  Pool, Transfer, bottlings, final_shares, liters_from, space_in, spaces_in, transfer_of,
}

// Other wines may need the same vessels, so the search is given a few ways to do each thing.
const shared_choices = 2
const ways_for_a_wine = 6
const ways_for_a_shared_vessel = 3

// One of the pool's wines, the vessels that it has to itself, and the liters that go into the
// shared one. Those could be as many as `most_shared` before its own vessels were low.
data Part {
  wine: WineId,
  sources: List<Share>,
  vessels: List<VesselId> = [],
  shared: Int = 0,
  most_shared: Int = 0,
  effort: Int = 0,
}

fn Part.liters(self) -> Int { @sources.sum(share => share.liters) }

// Each of these bottles `surplus` liters first. There are none if the pool is of one wine.
pub fn splits(
  cellar: Cellar,
  pool: Pool,
  surplus: Int,
  allowances: Allowances,
  edit known: JarSets,
) -> List<Transfer> {
  bottled = bottlings(cellar, pool.sources(cellar), surplus, allowances)
  parts = parts_of(cellar, pool, bottled)
  [first, second, ..] = parts else return []
  blend = cellar.mix(first.wine, second.wine) else panic("a pool's wines may be blended")

  // A vessel that's bottled dry would need a wash.
  held = pool.held.filter(id => liters_from(id, bottled) < cellar.vessels[id].liters())
  open = cellar.vessels_where(it => it.is_free()) + held
  spaces = open.map(id => space_in(cellar, id, :aging))

  var found = List<Transfer>(), choices = 0
  for shared in spaces.sorted_by(it => it.least - cellar.vessels[it.vessel].liters_of(blend)) {
    var ways = divisions(cellar, parts, shared, open, edit known)
    if ways.is_empty() { continue }
    ways.sort_by(way => {
      (way.filter(it => it.wine != blend).sum(it => it.shared), way.sum(it => it.effort))
    })

    ways.truncate(ways_for_a_shared_vessel)
    found.append(ways.map(way => transfer_for(cellar, pool, way, shared.vessel, bottled)))
    choices += 1
    if choices == shared_choices { break }
  }

  found
}

// Any wine that's blended already comes first, so it's the first to make up the shared vessel.
fn parts_of(cellar: Cellar, pool: Pool, bottled: [Share]) -> List<Part> {
  sources = less(pool.sources(cellar), bottled)
  parts = cellar.wine_ids().reversed().map(wine => Part {
    wine,
    sources: sources.filter(it => cellar.vessels[it.vessel].liters_of(wine) > 0),
  })

  parts.filter(part => not part.sources.is_empty())
}

// Ways to give each part its own vessels, so that what's over fills the shared one properly.
fn divisions(
  cellar: Cellar,
  parts: [Part],
  shared: Space,
  open: [VesselId],
  edit known: JarSets,
) -> List<List<Part>> {
  var ways: List<List<Part>> = [[]]
  for at, part in parts {
    var longer = List<List<Part>>()
    for way in ways {
      from_others = way.sum(it => it.most_shared) + parts[at + 1..].sum(it => it.liters())
      (fewest, most) = (max(shared.least - from_others, 0), shared.most - way.sum(it => it.shared))
      if fewest > part.liters() { continue }

      taken = way.flat_map(it => it.vessels) + [shared.vessel]
      left = open.filter(id => not taken.has(id))
      for housed in part.housed(cellar, left, fewest, most, edit known) {
        longer.push(way + [housed])
      }
    }

    ways = longer
  }

  for edit way in ways {
    var lacking = max(shared.least - way.sum(part => part.shared), 0)
    for edit part in way {
      more = min(lacking, part.most_shared - part.shared)
      part.shared += more
      lacking -= more
    }
  }

  // If the shared vessel were emptied of its own wine, it would need a wash.
  vessel = cellar.vessels[shared.vessel]
  ways.filter(way => way.all(part => part.shared > 0 or vessel.liters_of(part.wine) == 0))
}

// The part in vessels of its own, which could leave from `fewest` to `most` of its liters to share.
fn Part.housed(
  self,
  cellar: Cellar,
  open: [VesselId],
  fewest: Int,
  most: Int,
  edit known: JarSets,
) -> List<Part> {
  own = open.filter(id => cellar.vessels[id].is_free() or cellar.vessels[id].liters_of(@wine) > 0)
  spaces = spaces_in(cellar, own, :aging)
  found = fits(@liters() - fewest, spaces, ways_for_a_wine, edit known, most_over: most - fewest)
  found.map(fit => Part {
    ..self,
    vessels: fit.vessels(),
    shared: max(@liters() - fit.most, 0),
    most_shared: @liters() - fit.least,
    effort: fit.least_effort,
  })
}

fn transfer_for(
  cellar: Cellar,
  pool: Pool,
  parts: [Part],
  shared: VesselId,
  bottled: [Share],
) -> Transfer {
  var acts = bottled.map(share => Act.remove(share.vessel, share.liters, :bottles))

  // Wine that's to leave the shared vessel does so before any other comes in.
  for part in parts.sorted_by(it => -cellar.vessels[shared].liters_of(it.wine)) {
    var ends = final_shares(cellar, part.liters() - part.shared, :aging, part.vessels)
    ends.push(Share { vessel: shared, liters: part.shared })
    acts.append(pours(less(part.sources, ends), less(ends, part.sources), :aging))
  }

  transfer_of(cellar, pool, parts.flat_map(part => part.vessels) + [shared], acts)
}

// What each vessel has in `shares` beyond what it has in `others`.
fn less(shares: [Share], others: [Share]) -> List<Share> {
  left = shares.map(it => Share { ..it, liters: it.liters - liters_from(it.vessel, others) })
  left.filter(share => share.liters > 0)
}
