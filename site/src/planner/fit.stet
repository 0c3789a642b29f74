// Finds sets of vessels that an amount of wine would fill properly.
import ../rules/vessel { VesselId }

// A large cellar has too many sets to try, so this many of the cheapest are followed up, with just
// enough of the others that no amount loses its fit.
const max_sets = 200

// Other wines may need the same jars, so the search is given a few ways to hold a remainder.
const jar_choices = 3

// A vessel that can hold from `least` to `most` liters. `effort` ranks it against the others, and
// is negative where using it saves the work of emptying it.
pub data Space { vessel: VesselId, least: Int, most: Int, effort: Int }

pub data Spaces { qvevri: List<Space> = [], jars: List<Space> = [] }

// A search makes millions of sets, so each shares its members with the set that it grew from.
type Members = nobody | with_one(Frozen<Members>, VesselId)

// A set of vessels, with the sums of their spaces.
type Group {
  members: Frozen<Members>,
  size: Int = 0,
  least: Int = 0,
  most: Int = 0,
  effort: Int = 0,
  saving: Int = 0,  // This is what the negative efforts take off.
}

fn Group.plus(self, space: Space) -> Group {
  Group {
    members: Frozen.of(Members.with_one(@members, space.vessel)),
    size: @size + 1,
    least: @least + space.least,
    most: @most + space.most,
    effort: @effort + space.effort,
    saving: @saving + max(-space.effort, 0),
  }
}

// Some qvevri, and jars for the remainder.
pub type Fit {
  qvevri: Frozen<Members>,
  jars: Frozen<Members>,
  pub readonly least: Int,
  pub readonly most: Int,
  effort: Int,
  pub readonly least_effort: Int,  // No transfer into these vessels is less work.
}

fn Group.with_jars(self, jars: Group) -> Fit {
  Fit {
    qvevri: @members,
    jars: jars.members,
    least: @least + jars.least,
    most: @most + jars.most,
    effort: @effort + jars.effort,
    least_effort: @effort + @saving + jars.effort + jars.saving,
  }
}

pub fn Fit.vessels(self) -> List<VesselId> {
  var vessels = List<VesselId>()
  add_members(@qvevri, edit vessels)
  add_members(@jars, edit vessels)
  vessels
}

fn add_members(members: Members, edit vessels: List<VesselId>) {
  :with_one(earlier, vessel) = members else return
  add_members(earlier, edit vessels)
  vessels.push(vessel)
}

// Listing the sets of jars is most of a search's work, and the same jars come up again and again.
pub type JarSets { known: Map<(List<Space>, Int), List<Group>> = Map() }

pub fn JarSets.new() -> JarSets { JarSets {} }

// The sets of these jars that `liters` are enough for, cheapest first.
fn JarSets.within(edit self, jars: [Space], liters: Int) -> edit List<Group> {
  key: (List<Space>, Int) = (copy jars, min(liters, jars.sum(jar => jar.least)))
  edit sets = @known.get_or_insert(key, [])
  if sets.is_empty() { sets = sets_within(jars, 0, liters) }
  sets
}

// Up to `limit` ways to hold `liters`, or all but `most_over` of them, in some of the qvevri, with
// jars for the remainder. The cheapest comes first, and there's always one if any set of these
// vessels would do.
pub fn fits(
  liters: Int,
  spaces: Spaces,
  limit: Size,
  edit known: JarSets,
  most_over: Int = 0,
) -> List<Fit> {
  Spaces { qvevri, jars } = spaces
  mains = sets_within(qvevri, liters - most_over - jars.sum(jar => jar.most), liters)
  if mains.is_empty() { return [] }

  jar_sets = known.within(jars, liters)
  var found = List<Fit>()
  for main in mains {
    var choices = 0
    for rest in jar_sets {
      (effort, most) = (main.effort + rest.effort, main.most + rest.most)
      if found.size == limit and effort > found[limit - 1].effort { break }
      if main.least + rest.least <= liters <= most + most_over {
        at = found.partition_point(it => (it.effort, it.most) <= (effort, most))
        if at < limit { found.insert(at, main.with_jars(rest)) }

        found.truncate(limit)
        choices += 1
        if choices == jar_choices { break }
      }
    }
  }

  found
}

// Ways to fill some of the vessels to the brim, with from 1 to `most_over` of the liters left over.
// The fullest qvevri come first, each with the jars that leave least over, and with the cheapest.
pub fn overflowing_fits(
  liters: Int,
  most_over: Int,
  spaces: Spaces,
  limit: Size,
  edit known: JarSets,
) -> List<Fit> {
  Spaces { qvevri, jars } = spaces
  var mains = sets_within(qvevri, liters - most_over - jars.sum(jar => jar.most), liters)
  mains.retain(main => main.most < liters)
  if mains.is_empty() { return [] }

  mains.sort_by(main => -main.most)
  jar_sets = known.within(jars, liters)
  var found = List<Fit>()
  for main in mains {
    if found.size >= limit { break }
    over = liters - main.most
    var cheapest = -1, fullest = -1
    for at, rest in jar_sets {
      if over - most_over <= rest.most < over {
        if cheapest < 0 { cheapest = at }
        if fullest < 0 or rest.most > jar_sets[fullest].most { fullest = at }
      }
    }

    if fullest >= 0 { found.push(main.with_jars(jar_sets[fullest])) }
    if cheapest != fullest { found.push(main.with_jars(jar_sets[cheapest])) }
  }

  found
}

pub fn can_hold_between(vessels: [Space], low: Int, high: Int) -> Bool {
  sets_within(vessels, low, high).any(set => set.most >= low)
}

// The sets that can hold some amount from `low` to `high`, cheapest first.
fn sets_within(vessels: [Space], low: Int, high: Int) -> List<Group> {
  var room_to_come = vessels.sum(vessel => vessel.most)
  if room_to_come < low { return [] }

  var sets: List<Group> = [Group { members: Frozen.of(Members.nobody) }]
  for vessel in vessels.sorted_by(vessel => -vessel.most) {
    if sets.size > max_sets { keep_cheapest(edit sets) }
    room_to_come -= vessel.most
    for i in 0..sets.size {
      if sets[i].least + vessel.least <= high { sets.push(sets[i].plus(vessel)) }
    }

    sets.retain(set => set.most + room_to_come >= low)
  }

  keep_cheapest(edit sets)
  sets
}

// Sets that hold the same amounts in as many vessels are alike, so one of them will do.
fn keep_cheapest(edit sets: List<Group>) {
  if sets.size <= 1 { return }

  sets.sort_by(set => set.effort)
  drop_alike(edit sets)
  if sets.size <= max_sets { return }
  others = fewest_covering(sets[max_sets..])
  sets.truncate(max_sets)
  sets.append(others.sorted_by(set => set.effort))
}

// A Set would do this, but making one for every list adds a tenth to a search in a browser.
fn drop_alike(edit sets: List<Group>) {
  var seen = List<Group?>.filled(2 * sets.size, none)
  sets.retain(set => {
    var at = (set.least * 31 + set.most) % seen.size
    while seen[at] is some(other) {
      if other.least == set.least and other.most == set.most and other.size == set.size {
        return false
      }

      at = (at + 1) % seen.size
    }

    seen[at] = set
    true
  })
}

// As few of the sets as can hold every amount that any of them can.
fn fewest_covering(sets: [Group]) -> List<Group> {
  var kept = List<Group>()

  // The last that's kept is the one that holds most, of the sets that reach down to `needed`.
  var needed = -1
  for set in sets.sorted_by(set => set.least) {
    reach = kept.last()?.most else -1
    if set.most <= reach { continue }
    if set.least <= needed { _ = kept.pop() } else { needed = max(reach + 1, set.least) }
    kept.push(set)
  }

  kept
}
