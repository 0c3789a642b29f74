// How the page puts things.
import unicode
import ./rules/act { Refusal }
import ./rules/allowances { Allowances }
import ./rules/cellar { Cellar }
import ./rules/move { Mistake }
import ./rules/vessel { VesselId, most_liters }

pub fn in_liters(liters: Int) -> Text { "{liters.with_commas()} L" }

fn range(least: Int, most: Int) -> Text { "from {least} to {most.with_commas()}" }

// What a field for Liters, or for an Amount, says when it can't take what was typed.
pub fn ask_for_liters(which: Str) -> Text {
  "Enter the whole liters {which}, {range(1, most_liters)}."
}

pub fn ask_for_amount(which: Str) -> Text {
  "Enter the whole liters {which}, {range(0, most_liters)}."
}

pub fn ask_for_share(vessel: Str) -> Text {
  "Enter whole liters for {vessel}, {range(0, most_liters)}."
}

pub fn ask_for_correction(standing: Int) -> Text {
  "Enter the whole liters really lost, {range(0, standing)}."
}

// Names each one once, as in "Kisi, Mtsvane and Saperavi".
pub fn listed(names: [Text]) -> Text {
  var distinct = List<Text>()
  for name in names {
    if not distinct.has(name) { distinct.push(name) }
  }

  last = distinct.pop() else return ""
  if distinct.is_empty() { last } else { "{distinct.join(", ")} and {last}" }
}

expect listed(["a", "a"]) == "a" and listed(["a", "b", "a", "c"]) == "a, b and c"

// As in "45 L of Saperavi and 27 L of Kisi".
pub fn liters_of_each(amounts: Allowances, cellar: Cellar) -> Text {
  listed(amounts.liters.map((wine, liters) => "{in_liters(liters)} of {cellar.wines[wine].name}"))
}

pub fn is_same_name(a: Str, b: Str) -> Bool { unicode.name_key(a) == unicode.name_key(b) }

pub fn explain(refusal: Refusal, cellar: Cellar) -> Text {
  vessels = cellar.vessels
  match refusal {
    :unknown => "That’s no longer in the cellar."
    :same_vessel => "Wine can’t be poured into the vessel that it comes from."
    :too_little(id) => "{vessels[id].name} has only {in_liters(vessels[id].liters())}."
    :overfills(id) => "{vessels[id].name} has room for only {in_liters(vessels[id].room())}."
    :smaller_than_contents(id) => "{vessels[id].name} has {in_liters(vessels[id].liters())} in it, so it can’t be smaller than that."
    :unwashed(id) => "{vessels[id].name} has to be washed first."
    :occupied(id) => "{vessels[id].name} is in use."
    :needs_no_wash(id) => "{vessels[id].name} doesn’t need a wash."
    :wrong_stage => "Wine takes its stages in order, one at a time."
    :not_permitted(id) => "{vessels[id].name} has a different wine, and that blend isn’t permitted."
    :same_wine => "Choose two different wines."
    :blend_exists => "Those two wines already have a blend."
    :retired(id) => "{vessels[id].name} has been retired, and takes no wine."
    :at_earlier_stage(id) =>
      "The wine in {vessels[id].name} is at an earlier stage, and wine never goes back a stage."
    :never_lost => "The ledger has no such loss."
    :more_than_stands(standing) => ask_for_correction(standing)
  }
}

// For a form in which several amounts come out of one vessel.
pub fn explain_excess(refusal: Refusal, cellar: Cellar) -> Text {
  :too_little(id) = refusal else return explain(refusal, cellar)
  vessel = cellar.vessels[id]
  "That comes to more than the {in_liters(vessel.liters())} in {vessel.name}."
}

pub fn explain_mistake(mistake: Mistake, cellar: Cellar) -> Text {
  match mistake {
    :no_source => "Tick a vessel to take the wine from."
    :too_much_waste(id) =>
      "The sediment and loss come to more than is taken out of {cellar.vessels[id].name}."
    :unplaced(liters) =>
      "{in_liters(liters)} has nowhere to go. Tick another vessel, or change the amounts."
    :overplaced(liters) => "The vessels are given {in_liters(liters)} more than there is."
  }
}

// What someone should know before they make a change that the rules allow.
pub fn warnings(before: Cellar, after: Cellar) -> List<Text> {
  var found = List<Text>()
  for id in after.low_vessels() {
    vessel = after.vessels[id]
    if vessel == before.vessels[id] { continue }
    found.push(
      "{vessel.name} would be only {vessel.percent()}% full, and aging wine needs {after.level}%."
    )
  }

  for id in after.blends_made_since(before) {
    found.push("This blends different wines as {after.wines[id].name}.")
  }

  found
}

pub fn condition(cellar: Cellar, id: VesselId) -> Text {
  vessel = cellar.vessels[id]
  size = "{in_liters(vessel.capacity)} {vessel.kind.name}"
  if vessel.contents == :unwashed { return "This {size} needs a wash before it’s used again." }
  lot = vessel.lot() else return "This {size} is clean and ready."

  wine = "{in_liters(lot.liters)} of {cellar.wine_name_in(id)}"
  summary = "This {size} is {vessel.percent()}% full, with {wine} {lot.stage.name}."
  if not vessel.is_low(cellar.level) { return summary }
  "{summary} It needs {in_liters(vessel.shortfall(cellar.level))} more to reach {cellar.level}%."
}
