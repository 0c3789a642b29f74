// The cellar book is all that the page saves: the cellar, and a journal of the work done in it.
import json { Json }
import time { Date }
import ./act { Act, Pour, Refusal }
import ./agenda { Agenda, disturbs_sediment, takes_sediment_from, wash_title }
import ./allowances { Allowances, has_spent, keeps_to }
import ./cards { CardId }
import ./cellar { Cellar, replayed }
import ./laws { can_give_back, gain, is_given_back, touches }
import ./loss { Loss }
import ./plan { Plan, Step, in_stages }
import ./request { Estimate, Request }
import ./shares { Share }
import ./vessel { Amount, FillLevel, Kind, Liters, Lot, VesselId }
import ./wine { Account, Color, Fate, WineId }

pub table Work | label: Str {
  harvest      | "Harvest"
  transfer     | "Transfer"
  stage        | "New stage"
  sediment     | "Sediment"
  loss         | "Loss"
  bottling     | "Bottling"
  wash         | "Wash"
  correction   | "Correction"
}

// Like a line in ink, an entry keeps the names that things had on the day.
pub data Entry { day: Date, work: Work, wine: Text, detail: Text, liters: Int? }

pub type Book {
  pub readonly cellar: Cellar,
  pub readonly journal: List<Entry> = [],
  pub readonly card_order: List<CardId> = [],
  pub readonly request: Request = Request {},
  pub readonly agenda: Agenda? = none,
  pub readonly losses: Map<Size, Loss> = Map(),  // Each is under its line's place in the journal.
}
  // A loss that can be corrected began at the liters that its line shows.
  claim every line, loss in @losses {
    line < @journal.size
      and @journal[line].work == :loss
      and @journal[line].liters == loss.lot.liters
  }
  // No other work makes a loss that can be corrected, or changes what has been given back.
  claim every pub method except [record_loss, correct_loss] { @losses == old @losses }
  // No line of the journal is ever changed or removed.
  claim every method {
    @journal.size >= old @journal.size and @journal[..old @journal.size] == old @journal
  }
  // No wine comes, moves or goes, and no vessel is washed, unless the journal gets a line.
  claim every method {
    @journal.size > old @journal.size or shows_no_work(old @cellar, @cellar)
  }
  // A sequence keeps the wines and the blends that it was found for, and is outdated for good.
  claim every method except [follow, finish_step] {
    if @agenda is some(now) {
      old @agenda is some(was)
        and now.wines == was.wines
        and now.blends == was.blends
        and (now.is_outdated or not was.is_outdated)
    }
  }
  // A change to the request outdates it. Its own steps don't, nor does carrying an estimate over a
  // loss, and each of those methods claims just what it does to the request.
  claim every method except [follow, finish_step, record_loss, correct_loss] {
    if @agenda is some(now) { now.is_outdated or @request == old @request }
  }
  // Nothing else outdates it but work done by hand, and each of those methods claims just which.
  claim every pub method except [follow, record, record_loss, correct_loss] {
    if @agenda is some(now) and old @agenda is some(was) and @request == old @request {
      now.is_outdated == was.is_outdated
    }
  }
  // A sequence that's still good takes no sediment from a vessel whose liters other work has
  // changed. A harvest only fills clean vessels, with a wine that no sequence was found for.
  claim every pub method except [follow, finish_step, harvest] {
    every id, was in old @cellar.vessels {
      if @agenda is some(now) and not now.is_outdated and takes_sediment_from(now.steps, id) {
        @cellar.vessels[id].liters() == was.liters()
      }
    }
  }
  // Only the family's own entry and a finished step change an allowance.
  claim every pub method except [allow, allow_at_least, finish_step] {
    @request.allowances == old @request.allowances
  }

spec fn shows_no_work(before: Cellar, after: Cellar) -> Bool {
  (every id, now in after.vessels {
    was = before.vessels.get(id)?.contents else :clean
    now.contents == was or (now.contents == :retired and was is :clean | :unwashed)
  })
    and (every id, now in after.wines {
      now.account == (before.wines.get(id)?.account else Account {})
    })
}

pub Book is Json { is_saved = true }

pub fn Book.new() -> Book { Book.of(Cellar()) }

// A book whose journal begins with the cellar as it stands.
pub fn Book.of(take cellar: Cellar) -> Book { Book { cellar } }

pub fn Book.set_level(edit self, level: FillLevel) { @cellar.set_level(level) }

pub fn Book.add_vessel(edit self, name: Str, kind: Kind, capacity: Liters) {
  @cellar.add_vessel(name, kind, capacity)
}

pub fn Book.edit_vessel(edit self, id: VesselId, name: Str, kind: Kind, capacity: Liters) {
  @cellar.edit_vessel(id, name, kind, capacity)
}

pub fn Book.retire(edit self, id: VesselId) { @cellar.retire(id) }

pub fn Book.add_blend(edit self, name: Str, color: Color, first: WineId, second: WineId) {
  @cellar.add_blend(name, color, first, second)
}

pub fn Book.set_permitted(edit self, blend: WineId, is_permitted: Bool) {
  @cellar.set_permitted(blend, is_permitted)
}

pub fn Book.order_cards(edit self, order: [CardId]) { @card_order = order }

pub fn Book.include(edit self, wine: WineId, is_included: Bool) {
  var request = @request
  request.include(wine, is_included)
  @ask(request)
}

pub fn Book.estimate(edit self, estimate: Estimate) {
  var request = @request
  request.estimate(estimate)
  @ask(request)
}

// Sets how much of a wine a sequence may bottle.
pub fn Book.allow(edit self, wine: WineId, liters: Amount) {
  claim every id: WineId {
    @request.allowances.for_wine(id)
      == if id == wine { liters } else { (old @request).allowances.for_wine(id) }
  }

  var request = @request
  request.allowances.set(wine, liters)
  @ask(request)
}

// Raises each allowance that's less than its amount here, and lowers none.
pub fn Book.allow_at_least(edit self, least: Allowances) {
  claim every id: WineId {
    @request.allowances.for_wine(id)
      == max((old @request).allowances.for_wine(id), least.for_wine(id))
  }

  var request = @request
  request.allowances.raise_to(least)
  @ask(request)
}

fn Book.ask(edit self, take request: Request) {
  if request != @request and edit @agenda is some(agenda) { agenda.is_outdated = true }
  @request = request
}

// Takes up a sequence that has just been found.
pub fn Book.follow(edit self, agenda: Agenda) {
  @agenda = if agenda.steps.is_empty() { none } else { agenda }
}

pub fn Book.discard_agenda(edit self) { @agenda = none }

// The rest of the sequence, if it still works.
pub fn Book.plan(self) -> Plan? {
  // Whatever has been done since it was found, it bottles no more than is left of an allowance.
  claim if result is some(plan) {
    plan.states[0] == @cellar and keeps_to(@request.allowances, @cellar, plan.end())
  }

  @agenda?.plan(@cellar, @request.allowances)
}

// Starts a new wine fermenting.
pub fn Book.harvest(edit self, name: Str, color: Color, shares: [Share], day: Date) {
  claim if fails { identical(self, old self) }

  // The wine is recorded in full, with a line in the journal for each vessel that gets some.
  claim if succeeds {
    @cellar.wines.size == old @cellar.wines.size + 1
      and @cellar.wines[old @cellar.wines.size].account.harvested == shares.sum(it => it.liters)
      and @journal.size == old @journal.size + shares.count(it => it.liters > 0)
  }

  // Each vessel that gets some was clean, and has just its share of the new wine.
  claim if succeeds {
    every share in shares {
      is_harvested(share, old @cellar.wines.size, old @cellar, @cellar)
    }
  }

  claim @agenda == old @agenda

  // A vessel that gets none is left as it was.
  claim every id, was in old @cellar.vessels {
    @cellar.vessels[id] == was or (any share in shares { share.vessel == id and share.liters > 0 })
  }

  var cellar = @cellar, entries = List<Entry>()
  wine = cellar.add_wine(name, color)
  for at, share in shares {
    invariant every done in 0..at { is_harvested(shares[done], wine, @cellar, cellar) }
    invariant every id, was in @cellar.vessels {
      cellar.vessels[id] == was or cellar.vessels[id].contents is :holds(_)
    }

    if share.liters == 0 { continue }
    cellar.harvest(wine, share.vessel, share.liters)
    detail = "Into {cellar.vessels[share.vessel].name}"
    entries.push(Entry { day, work: :harvest, wine: name, detail, liters: share.liters })
  }

  @cellar = cellar
  @journal.append(entries)
}

spec fn is_harvested(share: Share, wine: Int, before: Cellar, after: Cellar) -> Bool {
  if share.liters == 0 { return true }
  before.vessels.get(share.vessel)?.contents == :clean
    and after.vessels.get(share.vessel)?.contents is some(:holds(lot))
    and lot.wine == wine
    and lot.stage == :fermenting
    and lot.liters == share.liters
}

// Does all the acts and writes each one down, or does none. `reason` explains any loss.
pub fn Book.record(edit self, acts: [Act], day: Date, reason: Str = "") {
  claim succeeds == (replayed(old @cellar, acts) succeeds)
  claim if fails { identical(self, old self) } else { records(old self, self, acts, day) }
  claim @request == old @request
  claim moves_only(acts, old @cellar, @cellar)

  // A wash that the sequence is waiting for leaves it, and all its other steps stay as they were.
  spec steps = steps_to_do(old @agenda)
  claim if succeeds and acts is [:wash(id)] {
    every at, step in steps {
      if step.acts == acts and (every earlier in 0..at { not steps[earlier].uses(id) }) {
        steps_to_do(@agenda) == steps[..at] + steps[at + 1..]
      }
    }
  }

  // Any other wash crosses nothing off, and nor does other work.
  claim if acts is [:wash(id)] and @agenda != old @agenda {
    any at, step in steps {
      step.acts == acts and (every earlier in 0..at { not steps[earlier].uses(id) })
    }
  }

  claim if (every act in acts { act is not :wash(_) }) {
    if old @agenda is some(was) {
      @agenda is some(now)
        and now == Agenda { ..was, is_outdated: now.is_outdated, aged_in_place: now.aged_in_place }
    }
  }

  // The sequence is outdated just when liters go into or out of a vessel that it has still to take
  // sediment from, even if as many come back.
  claim if succeeds and old @agenda is some(was) and @agenda is some(now) {
    now.is_outdated == (was.is_outdated or disturbs_sediment(acts, was.steps))
  }

  @carry_out(acts, day, reason)
  if edit @agenda is some(agenda) { agenda.note_work_by_hand(acts) }

  // Crossing off washes only takes steps out, so the sequence is as outdated as it was just now.
  spec noted = @agenda
  for done, act in acts {
    invariant if (every earlier in 0..done { acts[earlier] is not :wash(_) }) { @agenda == noted }
    invariant if @agenda is some(now) {
      noted is some(was)
        and now.is_outdated == was.is_outdated
        and (every step in now.steps { was.steps.has(step) })
    }

    if act is :wash(id) and @agenda?.awaited_wash(id) is some(at) {
      @cross_off(at, wash_title(@cellar, id))
    }
  }
}

// Records a loss by itself, which unlike one in a move or a step can be corrected later.
pub fn Book.record_loss(edit self, from: VesselId, liters: Liters, day: Date, reason: Str = "") {
  spec acts = [Act.remove(from, liters, :loss)]
  claim succeeds == (replayed(old @cellar, acts) succeeds)
  claim if fails { identical(self, old self) } else { records(old self, self, acts, day) }
  claim if succeeds and old @agenda is some(was) and @agenda is some(now) {
    now.is_outdated == (was.is_outdated or takes_sediment_from(was.steps, from))
  }

  claim keeps_request(old self, self)

  // Its line can be corrected by all that was lost, and any other line by as much as before.
  claim if succeeds {
    (old @cellar).vessels[from].contents is :holds(lot)
      and @losses.get(old @journal.size) == Loss { vessel: from, lot: Lot { ..lot, liters } }
  }

  claim every line: Size {
    line == old @journal.size or @losses.get(line) == (old @losses).get(line)
  }

  (line, held) = (@journal.size, @cellar.vessels.get(from)?.lot())
  @record([:remove(from, liters, :loss)], day, reason: reason)
  lot = held else panic("a vessel that has lost wine had some")
  @losses[line] = Loss { vessel: from, lot: Lot { ..lot, liters } }
  @request.carry_over(from, lot, @cellar.vessels[from].lot())
}

// Puts right the loss on this line of the journal, of which only `really_lost` liters were lost.
pub fn Book.correct_loss(edit self, line: Size, really_lost: Amount, day: Date) {
  claim succeeds
    == (old @losses.get(line) is some(loss) and can_correct(loss, really_lost, old @cellar))
  claim if fails { identical(self, old self) }
  claim if succeeds { corrects(old self, self, line, really_lost, day) }
  claim keeps_request(old self, self)

  // The cellar gains just what is added to this loss's total, and no other loss changes.
  claim if succeeds {
    @cellar.vessels.sum(it => it.liters()) - (old @cellar).vessels.sum(it => it.liters())
      == @losses[line].given_back - (old @losses)[line].given_back
  }

  claim every other: Size {
    other == line or @losses.get(other) == (old @losses).get(other)
  }

  loss = copy (@losses.get(line) else fail Refusal.never_lost)
  lot = loss.excess(really_lost) else return
  held = @cellar.vessels.get(loss.vessel)?.lot()
  @cellar.give_back(lot, loss.vessel)
  @request.carry_over(loss.vessel, held, @cellar.vessels[loss.vessel].lot())
  @losses[line] = Loss { ..loss, given_back: loss.given_back + lot.liters }

  (wine, detail) = (@cellar.wines[lot.wine].name, "Back into {@cellar.vessels[loss.vessel].name}")
  @journal.push(Entry { day, work: :correction, wine, detail, liters: lot.liters })
  if edit @agenda is some(agenda) { agenda.note_correction(loss.vessel) }
}

// Each estimate is as it was, unless its vessel has fewer liters than that or is empty, and no
// vessel gains one. The ticks and the allowances stay too.
spec fn keeps_request(before: Book, after: Book) -> Bool {
  after.request == Request { ..before.request, estimates: after.request.estimates }
    and (every id, was in before.cellar.vessels {
      now = after.cellar.vessels[id]
      if before.request.expects(id, was.lot()) is some(liters) and now.liters() > 0 {
        after.request.expects(id, now.lot()) == min(liters, now.liters())
      } else {
        after.request.expects(id, now.lot()) is none
      }
    })
}

spec fn can_correct(loss: Loss, really_lost: Amount, cellar: Cellar) -> Bool {
  back = loss.lot.liters - loss.given_back - really_lost
  if back <= 0 { return back == 0 }
  can_give_back(Lot { ..loss.lot, liters: back }, loss.vessel, cellar.vessels, cellar.wines)
}

// The loss stands at what was really lost, and the difference is back in its vessel and has a line.
spec fn corrects(before: Book, after: Book, line: Size, really_lost: Amount, day: Date) -> Bool {
  loss = before.losses.get(line) else return false
  back = loss.lot.liters - loss.given_back - really_lost
  if back <= 0 { return identical(after, before) }
  after.losses.get(line) == Loss { ..loss, given_back: loss.lot.liters - really_lost }
    and is_given_back(Lot { ..loss.lot, liters: back }, loss.vessel, before.cellar, after.cellar)
    and after.journal.size == before.journal.size + 1
    and after.journal.last() is some(entry)
    and entry.day == day
    and entry.work == :correction
    and entry.liters == back
    and after.card_order == before.card_order
    and if before.agenda is some(was) {
      is_outdated = was.is_outdated or takes_sediment_from(was.steps, loss.vessel)
      after.agenda == Agenda { ..was, is_outdated }
    } else {
      after.agenda is none
    }
}

// The cellar is the old one after the acts, and the journal is the old one with a line for each.
spec fn records(before: Book, after: Book, acts: [Act], day: Date) -> Bool {
  written = before.journal.size
  replayed(before.cellar, acts) returns cellar
    and after.cellar == cellar
    and after.journal.size == written + acts.size
    and after.journal[..written] == before.journal
    and (every i, act in acts { tells_of(after.journal[written + i], act, day) })
    and after.card_order == before.card_order
}

spec fn tells_of(entry: Entry, act: Act, day: Date) -> Bool {
  entry.day == day and match act {
    :pour(pour) => entry.work == :transfer and entry.liters == pour.liters
    :remove(_, liters, :sediment) => entry.work == :sediment and entry.liters == liters
    :remove(_, liters, :loss) => entry.work == :loss and entry.liters == liters
    :remove(_, liters, :bottles) => entry.work == :bottling and entry.liters == liters
    :advance(_) => entry.work == :stage
    :wash(_) => entry.work == :wash and entry.liters is none
  }
}

spec fn steps_to_do(agenda: Agenda?) -> [Step] {
  if agenda is some(current) { current.steps } else { [] }
}

// Records what was done for the agenda's next step, and crosses that off.
pub fn Book.finish_step(edit self, acts: [Act], title: Str, day: Date) {
  spec work = in_stages(old @cellar, acts)
  claim succeeds == (replayed(old @cellar, work) succeeds)
  claim if fails { identical(self, old self) } else { records(old self, self, work, day) }

  // Just that step goes, even if it's a wash, and the sequence ends with its last one.
  claim if succeeds {
    if old @agenda is some(was) and was.steps.size > 1 {
      @agenda is some(now)
        and now.wines == was.wines
        and now.blends == was.blends
        and now.is_outdated == was.is_outdated
        and now.aged_in_place == was.aged_in_place
        and now.steps == was.steps[1..]
        and now.done == was.done + [title]
    } else {
      @agenda is none
    }
  }

  // The ticks stay. A vessel that wine was set aside in gets an estimate of 0 L for what it holds,
  // and no other estimate is added, changed or dropped.
  claim @request.left_out == old @request.left_out
  claim if succeeds { has_cleared(acts, @cellar, old @request, @request) }

  // What was really bottled comes off that wine's allowance, and off no other.
  claim if succeeds {
    has_spent(old @request.allowances, @request.allowances, old @cellar, @cellar)
  }

  before = copy @cellar
  @carry_out(in_stages(before, acts), day, "lost in a transfer")
  @cross_off(0, title)
  @request.allowances.spend(before, @cellar)

  // Wine that's set aside has left its sediment behind, which a later search has to know.
  for act in acts {
    if act is :pour(Pour { to, stage: :settling, .. }) and @cellar.vessels[to].lot() is some(lot) {
      @request.estimate(Estimate { vessel: to, lot, liters: 0 })
    }
  }
}

spec fn has_cleared(acts: [Act], cellar: Cellar, before: Request, after: Request) -> Bool {
  every id: VesselId {
    is_set_aside = any act in acts { sets_aside_in(act, id) }
    if is_set_aside and cellar.vessels.get(id)?.lot() is some(lot) {
      after.estimates_for(id) == [Estimate { vessel: id, lot, liters: 0 }]
    } else {
      after.estimates_for(id) == before.estimates_for(id)
    }
  }
}

spec fn sets_aside_in(act: Act, id: Int) -> Bool {
  act is :pour(pour) and pour.to == id and pour.stage == :settling
}

fn Book.carry_out(edit self, acts: [Act], day: Date, reason: Str) {
  claim succeeds == (replayed(old @cellar, acts) succeeds)
  claim if fails { identical(self, old self) } else { records(old self, self, acts, day) }
  claim @agenda == old @agenda and @request == old @request
  claim moves_only(acts, old @cellar, @cellar)

  var cellar = @cellar, entries = List<Entry>()
  for at, act in acts {
    invariant replayed(@cellar, acts[..at]) returns done and cellar == done
    invariant entries.size == at and (every i in 0..at { tells_of(entries[i], acts[i], day) })

    next = cellar.after([act])
    entries.push(entry_for(act, cellar, next, day, reason))
    cellar = next
  }

  @cellar = cellar
  @journal.append(entries)
}

// No vessel's liters change unless one of the acts changes them, and one that they don't touch is
// just as it was.
spec fn moves_only(acts: [Act], before: Cellar, after: Cellar) -> Bool {
  after.vessels.size == before.vessels.size
    and (every id, was in before.vessels {
      after.vessels[id].liters() == was.liters() or (any act in acts { gain(act, id) != 0 })
    })
    and (every id, was in before.vessels {
      after.vessels[id] == was or (any act in acts { touches(act, id) })
    })
}

fn Book.cross_off(edit self, at: Size, title: Str) {
  agenda = @agenda.take() else return
  if agenda.steps.size > 1 {
    steps = agenda.steps[..at] + agenda.steps[at + 1..]
    @agenda = Agenda { ..agenda, steps, done: agenda.done + [title] }
  }
}

fn entry_for(act: Act, before: Cellar, after: Cellar, day: Date, reason: Str) -> Entry {
  vessel = before.vessels[act.vessel()]
  wine = before.wine_name_in(act.vessel())
  match act {
    :pour(pour) => {
      var detail = "{vessel.name} → {before.vessels[pour.to].name}, {pour.stage.name}"
      if after.wine_name_in(pour.to) != wine { detail += " as {after.wine_name_in(pour.to)}" }
      Entry { day, work: :transfer, wine, detail, liters: pour.liters }
    }
    :remove(_, liters, fate) => {
      why = if fate == :loss and not reason.is_empty() { ": {reason}" } else { "" }
      Entry { day, work: work_for(fate), wine, detail: "From {vessel.name}{why}", liters }
    }
    :advance(id) => {
      lot = after.vessels[id].lot() else panic("wine that stays in place is still there")
      detail = "Stays in {vessel.name}, {lot.stage.name}"
      Entry { day, work: :stage, wine, detail, liters: lot.liters }
    }
    :wash(_) => Entry { day, work: :wash, wine, detail: vessel.name, liters: none }
  }
}

table work_for(fate: Fate) -> Work {
  :sediment => :sediment
  :loss     => :loss
  :bottles  => :bottling
}
