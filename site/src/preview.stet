// Looks ahead at what a planned step will do to the cellar, without recording anything.
import ./planning
import ./rules/cellar { Cellar }
import ./step_words
import ./store

pub data Scene { at: Size, number: Int, title: Text, before: Cellar, after: Cellar, is_last: Bool }

var chosen: Size? = none

pub live scene: Scene? = scene_at(@chosen)

fn scene_at(chosen_step: Size?) -> Scene? {
  (at, plan) = (try chosen_step, try planning.plan)
  step = try plan.steps.get(at)
  Scene {
    at,
    number: planning.done.size + at + 1,
    title: step_words.title(plan.states[at], step),
    before: plan.states[at],
    after: plan.states[at + 1],
    is_last: at + 1 == plan.steps.size,
  }
}

// Once anything is recorded, the drawing has to show the real cellar.
task follow_book {
  restart on store.book

  leave()
}

pub fn show(at: Size) {
  play.stop()
  @chosen = at
  Window.scroll_into_view("marani")
}

pub fn leave() {
  play.stop()
  @chosen = none
}

pub action play() {
  restart if running

  Window.scroll_into_view("marani")
  for at in 0..(planning.plan?.steps.size else 0) {
    @chosen = at
    await sleep(2s)
  }
}
