// Puts a planned step into words. `cellar` is always the cellar just before the step.
import ./rules/agenda { wash_title }
import ./rules/cellar { Cellar }
import ./rules/plan { Step }
import ./words { in_liters, listed }

pub fn title(cellar: Cellar, step: Step) -> Text {
  if step.acts is [:wash(id)] { return wash_title(cellar, id) }

  sources = step.acts.map(act => act.vessel())
  wines = listed(sources.map(id => cellar.wine_name_in(id)))
  pours = step.acts.filter_map(act => if act is :pour(pour) { some(pour) } else { none })
  if pours.is_empty() {
    is_bottled = step.acts.any(act => act is :remove(_, _, :bottles))
    return if is_bottled { "Bottle {wines}" } else { "Clear out {wines}" }
  }

  if pours.any(pour => pour.stage == :settling) { return "Set {wines} aside for now" }
  if sources.any(id => cellar.vessels[id].is_at(:settling)) { return "Rack {wines} for aging" }
  if pours.all(pour => cellar.vessels[pour.to].is_at(:aging)) {
    "Top up {wines}"
  } else {
    "Move {wines}"
  }
}

// A line for each pour and each removal. A wash's title says all that there is to say.
pub fn lines(cellar: Cellar, step: Step) -> List<Text> {
  var found = List<Text>()
  for act in step.acts {
    from = cellar.vessels[act.vessel()].name
    match act {
      :pour(pour) =>
        found.push("{in_liters(pour.liters)} from {from} into {cellar.vessels[pour.to].name}")
      :remove(_, liters, :bottles) => found.push("{in_liters(liters)} from {from} into bottles")
      :remove(_, liters, fate) => found.push("{in_liters(liters)} of {fate.name} out of {from}")
      :advance(_) | :wash(_) => {}
    }
  }

  found
}
