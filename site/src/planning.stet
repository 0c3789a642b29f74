// The planner's state: what to aim for, the search, and the sequence that it found.
import worker
import widgets/toasts
import ./planner/remedy { Remedy, remedies }
import ./planner/search { search }
import ./rules/act { Act }
import ./rules/agenda { Agenda }
import ./rules/allowances { Allowances }
import ./rules/cellar { Cellar }
import ./rules/plan { Plan }
import ./rules/request { Goal, goal_for }
import ./rules/vessel { FillLevel, VesselId }
import ./rules/wine { WineId }
import ./step_words
import ./store

// A search that found nothing, and the question that it was asked. The remedies come later.
pub data DeadEnd { cellar: Cellar, goal: Goal, vessels: List<VesselId>, remedies: List<Remedy>? }

var last_dead_end: DeadEnd? = none

pub live goal = goal_for(store.cellar, store.book.request)

// The saved steps are rehearsed again after every change, so a stale sequence is never shown.
pub live plan: Plan? = store.book.plan()
pub live done: List<Text> = store.book.agenda?.done else []

pub live dead_end: DeadEnd? = if @last_dead_end is some(last)
    and is_current(last.cellar, last.goal) {
  last
} else {
  none
}

fn is_current(cellar: Cellar, asked: Goal) -> Bool { cellar == store.cellar and asked == @goal }

pub action find_sequence() {
  restart if running

  // The search that this one has stopped may never have found its remedies.
  @last_dead_end = none
  (cellar, asked) = (copy store.cellar, copy @goal)

  // If the browser can't start a worker, the search runs here instead.
  outcome = (await worker.run(() => search(cellar, asked))) else search(cellar, asked)
  if not is_current(cellar, asked) { return }
  match outcome {
    :found(found) => follow(Agenda.of(found, asked.wines))
    :stuck(vessels) => {
      discard()
      @last_dead_end = DeadEnd { cellar, goal: asked, vessels, remedies: none }
      advice = (await worker.run(() => remedies(cellar, asked))) else remedies(cellar, asked)
      @last_dead_end = DeadEnd { cellar, goal: asked, vessels, remedies: advice }
    }
  }
}

fn follow(agenda: Agenda) { store.change(book => book.follow(agenda)) }

pub fn retry_at(level: FillLevel) {
  store.change(book => book.set_level(level))
  find_sequence()
}

pub fn retry_without(wines: [WineId]) {
  store.change(book => {
    for wine in wines { book.include(wine, false) }
  })

  find_sequence()
}

pub fn retry_bottling(least: Allowances) {
  store.change(book => book.allow_at_least(least))
  find_sequence()
}

pub fn discard() { store.change(book => book.discard_agenda()) }

// Records `acts` as what was done for the next step.
pub fn finish_step(acts: [Act]) {
  step = copy (@plan?.steps.first() else return)

  // Work in another tab may have stopped the sequence, without this one having heard yet.
  store.catch_up()
  if @plan?.steps.first() != step { return }

  (title, day) = (step_words.title(store.cellar, step), store.today())
  store.change(book => book.finish_step(acts, title, day))
  if store.book.agenda is none {
    toasts.show("That was the last step. Gaumarjos!", kind: :success)
  }
}
