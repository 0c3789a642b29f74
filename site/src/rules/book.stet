// The cellar book is all that the page saves: the cellar, and a journal of the work done in it.
import json { Json }
import time { Date }
import ./act { Act, Pour, Refusal }
import ./agenda { Agenda, disturbs_sediment, takes_sediment_from, wash_title }
import ./allowances { Allowances, has_spent, keeps_to }
import ./book_laws {
  can_correct, corrects, crosses_off_awaited_wash, crosses_off_next_step, crosses_off_nothing_else,
  fills_only, harvests_in_full, has_cleared, is_harvested, keeps_request, moves_only, records,
  shows_no_work, tells_of,
}
import ./cards { CardId }
import ./cellar { Cellar, replayed }
import ./loss { Loss }
import ./plan { Plan, in_stages }
import ./request { Estimate, Request }
import ./shares { Share }
import ./vessel { Amount, FillLevel, Kind, Liters, Lot, VesselId }
import ./wine { Color, Fate, WineId }

pub table Work | label: Str {
  harvest      | "Harvest"
  transfer     | "Transfer"
  stage        | "New stage"
  sediment     | "Sediment"
  loss         | "Loss"
  bottling     | "Bottling"
  wash         | "Wash"
  correction   | "Correction"
}

// Like a line in ink, an entry keeps the names that things had on the day.
pub data Entry { day: Date, work: Work, wine: Text, detail: Text, liters: Int? }

pub type Book {
  pub readonly cellar: Cellar,
  pub readonly journal: List<Entry> = [],
  pub readonly card_order: List<CardId> = [],
  pub readonly request: Request = Request {},
  pub readonly agenda: Agenda? = none,
  pub readonly losses: Map<Size, Loss> = Map(),  // Each is under its line's place in the journal.
}
  // A loss that can be corrected began at the liters that its line shows.
  claim every line, loss in @losses {
    line < @journal.size
      and @journal[line].work == :loss
      and @journal[line].liters == loss.lot.liters
  }
  // No other work makes a loss that can be corrected, or changes what has been given back.
  claim every pub method except [record_loss, correct_loss] { @losses == old @losses }
  // No line of the journal is ever changed or removed.
  claim every method {
    @journal.size >= old @journal.size and @journal[..old @journal.size] == old @journal
  }
  // No wine comes, moves or goes, and no vessel is washed, unless the journal gets a line.
  claim every method {
    @journal.size > old @journal.size or shows_no_work(old @cellar, @cellar)
  }
  // A sequence keeps the wines and the blends that it was found for, and is outdated for good.
  claim every method except [follow, finish_step] {
    if @agenda is some(now) {
      old @agenda is some(was)
        and now.wines == was.wines
        and now.blends == was.blends
        and (now.is_outdated or not was.is_outdated)
    }
  }
  // A change to the request outdates it. Its own steps don't, nor does carrying an estimate over a
  // loss, and each of those methods claims just what it does to the request.
  claim every method except [follow, finish_step, record_loss, correct_loss] {
    if @agenda is some(now) { now.is_outdated or @request == old @request }
  }
  // Nothing else outdates it but work done by hand, and each of those methods claims just which.
  claim every pub method except [follow, record, record_loss, correct_loss] {
    if @agenda is some(now) and old @agenda is some(was) and @request == old @request {
      now.is_outdated == was.is_outdated
    }
  }
  // A sequence that's still good takes no sediment from a vessel whose liters other work has
  // changed. A harvest only fills clean vessels, with a wine that no sequence was found for.
  claim every pub method except [follow, finish_step, harvest] {
    every id, was in old @cellar.vessels {
      if @agenda is some(now) and not now.is_outdated and takes_sediment_from(now.steps, id) {
        @cellar.vessels[id].liters() == was.liters()
      }
    }
  }
  // Only the family's own entry and a finished step change an allowance.
  claim every pub method except [allow, allow_at_least, finish_step] {
    @request.allowances == old @request.allowances
  }

pub Book is Json { is_saved = true }

pub fn Book.new() -> Book { Book.of(Cellar()) }

// A book whose journal begins with the cellar as it stands.
pub fn Book.of(take cellar: Cellar) -> Book { Book { cellar } }

pub fn Book.set_level(edit self, level: FillLevel) { @cellar.set_level(level) }

pub fn Book.add_vessel(edit self, name: Str, kind: Kind, capacity: Liters) {
  @cellar.add_vessel(name, kind, capacity)
}

pub fn Book.edit_vessel(edit self, id: VesselId, name: Str, kind: Kind, capacity: Liters) {
  @cellar.edit_vessel(id, name, kind, capacity)
}

pub fn Book.retire(edit self, id: VesselId) { @cellar.retire(id) }

pub fn Book.add_blend(edit self, name: Str, color: Color, first: WineId, second: WineId) {
  @cellar.add_blend(name, color, first, second)
}

pub fn Book.set_permitted(edit self, blend: WineId, is_permitted: Bool) {
  @cellar.set_permitted(blend, is_permitted)
}

pub fn Book.order_cards(edit self, order: [CardId]) { @card_order = order }

pub fn Book.include(edit self, wine: WineId, is_included: Bool) {
  var request = @request
  request.include(wine, is_included)
  @ask(request)
}

pub fn Book.estimate(edit self, estimate: Estimate) {
  var request = @request
  request.estimate(estimate)
  @ask(request)
}

// Sets how much of a wine a sequence may bottle.
pub fn Book.allow(edit self, wine: WineId, liters: Amount) {
  claim every id: WineId {
    @request.allowances.for_wine(id)
      == if id == wine { liters } else { (old @request).allowances.for_wine(id) }
  }

  var request = @request
  request.allowances.set(wine, liters)
  @ask(request)
}

// Raises each allowance that's less than its amount here, and lowers none.
pub fn Book.allow_at_least(edit self, least: Allowances) {
  claim every id: WineId {
    @request.allowances.for_wine(id)
      == max((old @request).allowances.for_wine(id), least.for_wine(id))
  }

  var request = @request
  request.allowances.raise_to(least)
  @ask(request)
}

fn Book.ask(edit self, take request: Request) {
  if request != @request and edit @agenda is some(agenda) { agenda.is_outdated = true }
  @request = request
}

// Takes up a sequence that has just been found.
pub fn Book.follow(edit self, agenda: Agenda) {
  @agenda = if agenda.steps.is_empty() { none } else { agenda }
}

pub fn Book.discard_agenda(edit self) { @agenda = none }

// The rest of the sequence, if it still works.
pub fn Book.plan(self) -> Plan? {
  // Whatever has been done since it was found, it bottles no more than is left of an allowance.
  claim if result is some(plan) {
    plan.states[0] == @cellar and keeps_to(@request.allowances, @cellar, plan.end())
  }

  @agenda?.plan(@cellar, @request.allowances)
}

// Starts a new wine fermenting.
pub fn Book.harvest(edit self, name: Str, color: Color, shares: [Share], day: Date) {
  claim if fails { identical(self, old self) }
  claim if succeeds { harvests_in_full(shares, old self, self) }
  claim fills_only(shares, old @cellar, @cellar) and @agenda == old @agenda

  var cellar = @cellar, entries = List<Entry>()
  wine = cellar.add_wine(name, color)
  for at, share in shares {
    invariant every done in 0..at { is_harvested(shares[done], wine, @cellar, cellar) }
    invariant every id, was in @cellar.vessels {
      cellar.vessels[id] == was or cellar.vessels[id].contents is :holds(_)
    }

    if share.liters == 0 { continue }
    cellar.harvest(wine, share.vessel, share.liters)
    detail = "Into {cellar.vessels[share.vessel].name}"
    entries.push(Entry { day, work: :harvest, wine: name, detail, liters: share.liters })
  }

  @cellar = cellar
  @journal.append(entries)
}

// Does all the acts and writes each one down, or does none. `reason` explains any loss.
pub fn Book.record(edit self, acts: [Act], day: Date, reason: Str = "") {
  claim succeeds == (replayed(old @cellar, acts) succeeds)
  claim if fails { identical(self, old self) } else { records(old self, self, acts, day) }
  claim @request == old @request
  claim moves_only(acts, old @cellar, @cellar)
  claim if succeeds { crosses_off_awaited_wash(acts, old @agenda, @agenda) }
  claim crosses_off_nothing_else(acts, old @agenda, @agenda)

  // The sequence is outdated just when liters go into or out of a vessel that it has still to take
  // sediment from, even if as many come back.
  claim if succeeds and old @agenda is some(was) and @agenda is some(now) {
    now.is_outdated == (was.is_outdated or disturbs_sediment(acts, was.steps))
  }

  @carry_out(acts, day, reason)
  if edit @agenda is some(agenda) { agenda.note_work_by_hand(acts) }

  // Crossing off washes only takes steps out, so the sequence is as outdated as it was just now.
  spec noted = @agenda
  for done, act in acts {
    invariant if (every earlier in 0..done { acts[earlier] is not :wash(_) }) { @agenda == noted }
    invariant if @agenda is some(now) {
      noted is some(was)
        and now.is_outdated == was.is_outdated
        and (every step in now.steps { was.steps.has(step) })
    }

    if act is :wash(id) and @agenda?.awaited_wash(id) is some(at) {
      @cross_off(at, wash_title(@cellar, id))
    }
  }
}

// Records a loss by itself, which unlike one in a move or a step can be corrected later.
pub fn Book.record_loss(edit self, from: VesselId, liters: Liters, day: Date, reason: Str = "") {
  spec acts = [Act.remove(from, liters, :loss)]
  claim succeeds == (replayed(old @cellar, acts) succeeds)
  claim if fails { identical(self, old self) } else { records(old self, self, acts, day) }
  claim if succeeds and old @agenda is some(was) and @agenda is some(now) {
    now.is_outdated == (was.is_outdated or takes_sediment_from(was.steps, from))
  }

  claim keeps_request(old self, self)

  // Its line can be corrected by all that was lost, and any other line by as much as before.
  claim if succeeds {
    (old @cellar).vessels[from].contents is :holds(lot)
      and @losses.get(old @journal.size) == Loss { vessel: from, lot: Lot { ..lot, liters } }
  }

  claim every line: Size {
    line == old @journal.size or @losses.get(line) == (old @losses).get(line)
  }

  (line, held) = (@journal.size, @cellar.vessels.get(from)?.lot())
  @record([:remove(from, liters, :loss)], day, reason: reason)
  lot = held else panic("a vessel that has lost wine had some")
  @losses[line] = Loss { vessel: from, lot: Lot { ..lot, liters } }
  @request.carry_over(from, lot, @cellar.vessels[from].lot())
}

// Puts right the loss on this line of the journal, of which only `really_lost` liters were lost.
pub fn Book.correct_loss(edit self, line: Size, really_lost: Amount, day: Date) {
  claim succeeds
    == (old @losses.get(line) is some(loss) and can_correct(loss, really_lost, old @cellar))
  claim if fails { identical(self, old self) }
  claim if succeeds { corrects(old self, self, line, really_lost, day) }
  claim keeps_request(old self, self)

  // The cellar gains just what is added to this loss's total, and no other loss changes.
  claim if succeeds {
    @cellar.vessels.sum(it => it.liters()) - (old @cellar).vessels.sum(it => it.liters())
      == @losses[line].given_back - (old @losses)[line].given_back
  }

  claim every other: Size {
    other == line or @losses.get(other) == (old @losses).get(other)
  }

  loss = copy (@losses.get(line) else fail Refusal.never_lost)
  lot = loss.excess(really_lost) else return
  held = @cellar.vessels.get(loss.vessel)?.lot()
  @cellar.give_back(lot, loss.vessel)
  @request.carry_over(loss.vessel, held, @cellar.vessels[loss.vessel].lot())
  @losses[line] = Loss { ..loss, given_back: loss.given_back + lot.liters }

  (wine, detail) = (@cellar.wines[lot.wine].name, "Back into {@cellar.vessels[loss.vessel].name}")
  @journal.push(Entry { day, work: :correction, wine, detail, liters: lot.liters })
  if edit @agenda is some(agenda) { agenda.note_correction(loss.vessel) }
}

// Records what was done for the agenda's next step, and crosses that off.
pub fn Book.finish_step(edit self, acts: [Act], title: Str, day: Date) {
  spec work = in_stages(old @cellar, acts)
  claim succeeds == (replayed(old @cellar, work) succeeds)
  claim if fails { identical(self, old self) } else { records(old self, self, work, day) }
  claim if succeeds { crosses_off_next_step(title, old @agenda, @agenda) }
  claim @request.left_out == old @request.left_out
  claim if succeeds { has_cleared(acts, @cellar, old @request, @request) }

  // What was really bottled comes off that wine's allowance, and off no other.
  claim if succeeds {
    has_spent(old @request.allowances, @request.allowances, old @cellar, @cellar)
  }

  before = copy @cellar
  @carry_out(in_stages(before, acts), day, "lost in a transfer")
  @cross_off(0, title)
  @request.allowances.spend(before, @cellar)

  // Wine that's set aside has left its sediment behind, which a later search has to know.
  for act in acts {
    if act is :pour(Pour { to, stage: :settling, .. }) and @cellar.vessels[to].lot() is some(lot) {
      @request.estimate(Estimate { vessel: to, lot, liters: 0 })
    }
  }
}

fn Book.carry_out(edit self, acts: [Act], day: Date, reason: Str) {
  claim succeeds == (replayed(old @cellar, acts) succeeds)
  claim if fails { identical(self, old self) } else { records(old self, self, acts, day) }
  claim @agenda == old @agenda and @request == old @request
  claim moves_only(acts, old @cellar, @cellar)

  var cellar = @cellar, entries = List<Entry>()
  for at, act in acts {
    invariant replayed(@cellar, acts[..at]) returns done and cellar == done
    invariant entries.size == at and (every i in 0..at { tells_of(entries[i], acts[i], day) })

    next = cellar.after([act])
    entries.push(entry_for(act, cellar, next, day, reason))
    cellar = next
  }

  @cellar = cellar
  @journal.append(entries)
}

fn Book.cross_off(edit self, at: Size, title: Str) {
  agenda = @agenda.take() else return
  if agenda.steps.size > 1 {
    steps = agenda.steps[..at] + agenda.steps[at + 1..]
    @agenda = Agenda { ..agenda, steps, done: agenda.done + [title] }
  }
}

fn entry_for(act: Act, before: Cellar, after: Cellar, day: Date, reason: Str) -> Entry {
  vessel = before.vessels[act.vessel()]
  wine = before.wine_name_in(act.vessel())
  match act {
    :pour(pour) => {
      var detail = "{vessel.name} → {before.vessels[pour.to].name}, {pour.stage.name}"
      if after.wine_name_in(pour.to) != wine { detail += " as {after.wine_name_in(pour.to)}" }
      Entry { day, work: :transfer, wine, detail, liters: pour.liters }
    }
    :remove(_, liters, fate) => {
      why = if fate == :loss and not reason.is_empty() { ": {reason}" } else { "" }
      Entry { day, work: work_for(fate), wine, detail: "From {vessel.name}{why}", liters }
    }
    :advance(id) => {
      lot = after.vessels[id].lot() else panic("wine that stays in place is still there")
      detail = "Stays in {vessel.name}, {lot.stage.name}"
      Entry { day, work: :stage, wine, detail, liters: lot.liters }
    }
    :wash(_) => Entry { day, work: :wash, wine, detail: vessel.name, liters: none }
  }
}

table work_for(fate: Fate) -> Work {
  :sediment => :sediment
  :loss     => :loss
  :bottles  => :bottling
}
