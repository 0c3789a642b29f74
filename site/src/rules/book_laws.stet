// The rules of the book, stated apart from the code that keeps them, for the claims in book.stet.
// None of this is built. Keep it apart from the methods that it judges, however alike they look.
import time { Date }
import ./act { Act }
import ./agenda { Agenda, takes_sediment_from }
import ./book { Book, Entry }
import ./cellar { Cellar, replayed }
import ./laws { can_give_back, gain, is_given_back, touches }
import ./loss { Loss }
import ./plan { Step }
import ./request { Estimate, Request }
import ./shares { Share }
import ./vessel { Amount, Lot, VesselId }
import ./wine { Account }

// Vessels and wines may have been added, and empty vessels retired, but no wine has moved.
pub spec fn shows_no_work(before: Cellar, after: Cellar) -> Bool {
  (every id, now in after.vessels {
    was = before.vessels.get(id)?.contents else :clean
    now.contents == was or (now.contents == :retired and was is :clean | :unwashed)
  })
    and (every id, now in after.wines {
      now.account == (before.wines.get(id)?.account else Account {})
    })
}

// The wine is recorded in full, with a line in the journal for each vessel that gets some.
pub spec fn harvests_in_full(shares: [Share], before: Book, after: Book) -> Bool {
  wine = before.cellar.wines.size
  after.cellar.wines.size == wine + 1
    and after.cellar.wines[wine].account.harvested == shares.sum(it => it.liters)
    and after.journal.size == before.journal.size + shares.count(it => it.liters > 0)
    and (every share in shares { is_harvested(share, wine, before.cellar, after.cellar) })
}

// A vessel that gets some was clean, and has just its share of the new wine.
pub spec fn is_harvested(share: Share, wine: Int, before: Cellar, after: Cellar) -> Bool {
  if share.liters == 0 { return true }
  before.vessels.get(share.vessel)?.contents == :clean
    and after.vessels.get(share.vessel)?.contents is some(:holds(lot))
    and lot.wine == wine
    and lot.stage == :fermenting
    and lot.liters == share.liters
}

// A vessel that gets none is left as it was.
pub spec fn fills_only(shares: [Share], before: Cellar, after: Cellar) -> Bool {
  every id, was in before.vessels {
    after.vessels[id] == was or (any share in shares { share.vessel == id and share.liters > 0 })
  }
}

// The cellar is the old one after the acts, and the journal is the old one with a line for each.
pub spec fn records(before: Book, after: Book, acts: [Act], day: Date) -> Bool {
  written = before.journal.size
  replayed(before.cellar, acts) returns cellar
    and after.cellar == cellar
    and after.journal.size == written + acts.size
    and after.journal[..written] == before.journal
    and (every i, act in acts { tells_of(after.journal[written + i], act, day) })
    and after.card_order == before.card_order
}

pub spec fn tells_of(entry: Entry, act: Act, day: Date) -> Bool {
  entry.day == day and match act {
    :pour(pour) => entry.work == :transfer and entry.liters == pour.liters
    :remove(_, liters, :sediment) => entry.work == :sediment and entry.liters == liters
    :remove(_, liters, :loss) => entry.work == :loss and entry.liters == liters
    :remove(_, liters, :bottles) => entry.work == :bottling and entry.liters == liters
    :advance(_) => entry.work == :stage
    :wash(_) => entry.work == :wash and entry.liters is none
  }
}

// No vessel's liters change unless one of the acts changes them, and one that they don't touch is
// just as it was.
pub spec fn moves_only(acts: [Act], before: Cellar, after: Cellar) -> Bool {
  after.vessels.size == before.vessels.size
    and (every id, was in before.vessels {
      after.vessels[id].liters() == was.liters() or (any act in acts { gain(act, id) != 0 })
    })
    and (every id, was in before.vessels {
      after.vessels[id] == was or (any act in acts { touches(act, id) })
    })
}

// A wash that the sequence is waiting for leaves it, and all its other steps stay as they were.
pub spec fn crosses_off_awaited_wash(acts: [Act], before: Agenda?, after: Agenda?) -> Bool {
  steps = steps_to_do(before)
  if acts is [:wash(id)] {
    every at, step in steps {
      if step.acts == acts and (every earlier in 0..at { not steps[earlier].uses(id) }) {
        steps_to_do(after) == steps[..at] + steps[at + 1..]
      }
    }
  }
}

// Any other wash crosses nothing off, and nor does other work.
pub spec fn crosses_off_nothing_else(acts: [Act], before: Agenda?, after: Agenda?) -> Bool {
  steps = steps_to_do(before)
  (if acts is [:wash(id)] and after != before {
    any at, step in steps {
      step.acts == acts and (every earlier in 0..at { not steps[earlier].uses(id) })
    }
  })
    and (if (every act in acts { act is not :wash(_) }) and before is some(was) {
      after is some(now)
        and now == Agenda { ..was, is_outdated: now.is_outdated, aged_in_place: now.aged_in_place }
    })
}

spec fn steps_to_do(agenda: Agenda?) -> [Step] {
  if agenda is some(current) { current.steps } else { [] }
}

// Just that step goes, even if it's a wash, and the sequence ends with its last one.
pub spec fn crosses_off_next_step(title: Str, before: Agenda?, after: Agenda?) -> Bool {
  if before is some(was) and was.steps.size > 1 {
    after is some(now)
      and now.wines == was.wines
      and now.blends == was.blends
      and now.is_outdated == was.is_outdated
      and now.aged_in_place == was.aged_in_place
      and now.steps == was.steps[1..]
      and now.done == was.done + [title]
  } else {
    after is none
  }
}

// A vessel that wine was set aside in gets an estimate of 0 L for what it holds, and no other
// estimate is added, changed or dropped.
pub spec fn has_cleared(acts: [Act], cellar: Cellar, before: Request, after: Request) -> Bool {
  every id: VesselId {
    is_set_aside = any act in acts { sets_aside_in(act, id) }
    if is_set_aside and cellar.vessels.get(id)?.lot() is some(lot) {
      after.estimates_for(id) == [Estimate { vessel: id, lot, liters: 0 }]
    } else {
      after.estimates_for(id) == before.estimates_for(id)
    }
  }
}

spec fn sets_aside_in(act: Act, id: Int) -> Bool {
  act is :pour(pour) and pour.to == id and pour.stage == :settling
}

// Each estimate is as it was, unless its vessel has fewer liters than that or is empty, and no
// vessel gains one. The ticks and the allowances stay too.
pub spec fn keeps_request(before: Book, after: Book) -> Bool {
  after.request == Request { ..before.request, estimates: after.request.estimates }
    and (every id, was in before.cellar.vessels {
      now = after.cellar.vessels[id]
      if before.request.expects(id, was.lot()) is some(liters) and now.liters() > 0 {
        after.request.expects(id, now.lot()) == min(liters, now.liters())
      } else {
        after.request.expects(id, now.lot()) is none
      }
    })
}

pub spec fn can_correct(loss: Loss, really_lost: Amount, cellar: Cellar) -> Bool {
  back = loss.lot.liters - loss.given_back - really_lost
  if back <= 0 { return back == 0 }
  can_give_back(Lot { ..loss.lot, liters: back }, loss.vessel, cellar.vessels, cellar.wines)
}

// The loss stands at what was really lost, and the difference is back in its vessel and has a line.
pub spec fn corrects(
  before: Book,
  after: Book,
  line: Size,
  really_lost: Amount,
  day: Date,
) -> Bool {
  loss = before.losses.get(line) else return false
  back = loss.lot.liters - loss.given_back - really_lost
  if back <= 0 { return identical(after, before) }
  after.losses.get(line) == Loss { ..loss, given_back: loss.lot.liters - really_lost }
    and is_given_back(Lot { ..loss.lot, liters: back }, loss.vessel, before.cellar, after.cellar)
    and after.journal.size == before.journal.size + 1
    and after.journal.last() is some(entry)
    and entry.day == day
    and entry.work == :correction
    and entry.liters == back
    and after.card_order == before.card_order
    and if before.agenda is some(was) {
      is_outdated = was.is_outdated or takes_sediment_from(was.steps, loss.vessel)
      after.agenda == Agenda { ..was, is_outdated }
    } else {
      after.agenda is none
    }
}
