// Finds vessels that all the wines could end up in, with no thought of how they'd get there. That
// takes far less time than a search.
import ../rules/vessel { VesselId }
import ../rules/wine { WineId }
import ./fit { Space, Spaces, can_hold_between }

// A large cellar has too many layouts to try.
const max_tries = 30_000

// Wines that may share vessels with each other, and with no others. Up to `most_over` of their
// liters may go without.
pub data Need { wines: List<WineId>, liters: Int, most_over: Int }

// A layout gives the wines that each vessel is kept for.
pub type Layout = possible(Map<VesselId, List<WineId>>) | impossible | unknown

// Whether the vessel is kept for other wines than this.
pub fn Layout.bars(self, wine: WineId, id: VesselId) -> Bool {
  self is :possible(kept) and kept.get(id) is some(wines) and not wines.has(wine)
}

// A need's liters that have no room yet, and those that aren't yet owed to a vessel's level.
data Left { without_room: Int, spare: Int }

// All the needs take their qvevri first, and then share out the jars for what's over.
type Packer {
  rounds: List<List<Space>>,
  left: List<Left>,
  owners: List<(VesselId, Size)> = [],
  tries: Int = 0,
}

// The spaces that come first are tried first.
pub fn lay_out(needs: [Need], take spaces: Spaces) -> Layout {
  Spaces { qvevri, jars } = take spaces
  left = needs.map(need => Left { without_room: need.liters - need.most_over, spare: need.liters })
  var packer = Packer { rounds: [qvevri, jars], left }
  if packer.begin(0) {
    return :possible(Map.of(packer.owners, ((id, at)) => (id, needs[at].wines)))
  }

  if packer.tries <= max_tries { return :impossible }

  // The tries may have run out before they came to a need that fits nowhere.
  all_spaces = packer.rounds.flat_map(round => round)
  could_each = needs.all(it => can_hold_between(all_spaces, it.liters - it.most_over, it.liters))
  if could_each { :unknown } else { :impossible }
}

fn Packer.begin(edit self, round: Size) -> Bool {
  if round == @rounds.size { return true }
  later = @rounds[round + 1..].sum(spaces => spaces.sum(space => space.most))
  @place(round, 0, 0, @rounds[round].sum(space => space.most), later)
}

// Gives need `at` any of the round's spaces from `from` on, and then sees to the other needs.
// `room` is what's still free in this round's vessels, and `later` in those of the next.
fn Packer.place(edit self, round: Size, at: Size, from: Size, room: Int, later: Int) -> Bool {
  @tries += 1
  if @tries > max_tries { return false }
  if at == @left.size { return @begin(round + 1) }
  if @left[at..].sum(left => max(left.without_room, 0)) > room + later { return false }

  was = copy @left[at]
  over = max(was.without_room, 0)
  if over <= later and @place(round, at + 1, 0, room, later - over) { return true }
  if over == 0 { return false }

  for next in from..@rounds[round].size {
    Space { vessel, least, most, .. } = copy @rounds[round][next]
    if least > was.spare or @owners.any(owner => owner.0 == vessel) { continue }
    @owners.push((vessel, at))
    @left[at] = Left { without_room: was.without_room - most, spare: was.spare - least }
    if @place(round, at, next + 1, room - most, later) { return true }
    _ = @owners.pop()
  }

  @left[at] = was
  false
}
