// How the page puts things.
import unicode
import ./rules/act { Refusal }
import ./rules/cellar { Cellar }
import ./rules/vessel { VesselId }

pub fn in_liters(liters: Int) -> Text { "{liters.with_commas()} L" }

pub fn is_same_name(a: Str, b: Str) -> Bool { unicode.name_key(a) == unicode.name_key(b) }

pub fn explain(refusal: Refusal, cellar: Cellar) -> Text {
  vessels = cellar.vessels
  match refusal {
    :unknown => "That’s no longer in the cellar."
    :same_vessel => "Wine can’t be poured into the vessel that it comes from."
    :too_little(id) => "{vessels[id].name} has only {in_liters(vessels[id].liters())}."
    :overfills(id) => "{vessels[id].name} has room for only {in_liters(vessels[id].room())}."
    :smaller_than_contents(id) => "{vessels[id].name} has {in_liters(vessels[id].liters())} in it, so it can’t be smaller than that."
    :unwashed(id) => "{vessels[id].name} has to be washed first."
    :occupied(id) => "{vessels[id].name} is in use."
    :needs_no_wash(id) => "{vessels[id].name} doesn’t need a wash."
    :wrong_stage => "Wine takes its stages in order, one at a time."
    :not_permitted(id) => "{vessels[id].name} has a different wine, and that blend isn’t permitted."
    :same_wine => "Choose two different wines."
    :blend_exists => "Those two wines already have a blend."
  }
}

pub fn condition(cellar: Cellar, id: VesselId) -> Text {
  vessel = cellar.vessels[id]
  size = "{in_liters(vessel.capacity)} {vessel.kind.name}"
  if vessel.contents == :unwashed { return "This {size} needs a wash before it’s used again." }
  lot = vessel.lot() else return "This {size} is clean and ready."

  wine = "{in_liters(lot.liters)} of {cellar.wine_name_in(id)}"
  summary = "This {size} is {vessel.percent()}% full, with {wine} {lot.stage.name}."
  if not vessel.is_low(cellar.level) { return summary }
  "{summary} It needs {in_liters(vessel.shortfall(cellar.level))} more to reach {cellar.level}%."
}
