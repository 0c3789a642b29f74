// Ways for the planner's tests to ask for a sequence, work through it and read it back.
import ../rules/agenda { Agenda }
import ../rules/book { Book }
import ../rules/cellar { Cellar }
import ../rules/helpers { day }
import ../rules/plan { Plan }
import ../rules/request { Estimate, Goal }
import ./search { search }

pub const all_wines = Goal { wines: [0, 1, 2] }

pub fn plan_for(cellar: Cellar, goal: Goal = all_wines) -> Plan {
  :found(plan) = search(cellar, goal) else panic("no sequence was found")
  plan
}

pub fn final_liters(plan: Plan) -> List<Int> { plan.end().vessels.map(it => it.liters()) }

fn book_asking_for(goal: Goal, cellar: Cellar) -> Book {
  var book = Book.of(cellar)
  book.allow_at_least(goal.allowances)
  for wine in 0..cellar.wines.size { book.include(wine, goal.wines.has(wine)) }
  for vessel, liters in goal.sediment {
    if cellar.vessels[vessel].lot() is some(lot) { book.estimate(Estimate { vessel, lot, liters }) }
  }

  book
}

// The book at each of the plan's states, as its steps are marked as done. The rest of the sequence
// has to stay on show throughout.
pub fn books_along(plan: Plan, goal: Goal) -> List<Book> {
  var book = book_asking_for(goal, plan.states[0])
  book.follow(Agenda.of(plan, goal.wines))
  var books: List<Book> = [book]
  for at, step in plan.steps {
    expect book.plan()?.steps == plan.steps[at..]
    book.finish_step(step.acts, "Done", day())
    books.push(book)
  }

  books
}

pub fn book_after(plan: Plan, goal: Goal) -> Book { books_along(plan, goal)[plan.steps.size] }
