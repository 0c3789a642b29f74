// Picks the vessels that some wine goes into, and shows how full each would be.
import ../rules/shares { Choice, Share }
import ../rules/vessel { VesselId }
import ../rules/wine { Stage }
import ../store
import ../words { ask_for_share, in_liters }
import ./liters_input { LitersInput }

// `on.problem` says why a typed amount stopped the form, which the browser's own message doesn't.
pub view VesselPicker(
  offered: List<VesselId>,
  edit choices: List<Choice>,
  shares: List<Share>,
  stage: Stage,
  on.problem: Text,
) {
  fn toggle(id: VesselId, is_chosen: Bool) {
    @choices.retain(choice => choice.vessel != id)
    if is_chosen { @choices.push(Choice { vessel: id }) }
  }

  if offered.is_empty() { <p class="muted">"No vessel is free to take this wine."</p> }
  <ul class="picker">
    for id in offered {
      vessel = store.cellar.vessels[id]
      <li>
        <label>
          <input
            type="checkbox"
            aria-label="Into {vessel.name}"
            disabled={vessel.contents == :unwashed}
            checked={@choices.any(choice => choice.vessel == id)}
            on.change={toggle(id, checked)}
          />
          <span><strong>{vessel.name}</strong> <span class="muted">" {describe(id)}"</span></span>
        </label>
        if vessel.contents == :unwashed {
          <button type="button" class="small" on.click={store.record([:wash(id)])}>
            "Mark {vessel.name} as washed"
          </button>
        }
        if shares.first_where(it => it.vessel == id) is some(share)
            and @choices.find_where(it => it.vessel == id) is some(at) {
          filled = vessel.liters() + share.liters
          is_low = stage == :aging and filled < vessel.least(store.cellar.level)
          <div class="share">
            <LitersInput
              class="liters"
              aria-label="Liters into {vessel.name}"
              placeholder={in_liters(share.liters)}
              value={edit @choices[at].liters}
              on.refuse={on.problem(ask_for_share(vessel.name))}
            />
            <span class="badge" class.warning={is_low} class.danger={filled > vessel.capacity}>
              "{filled * 100 / vessel.capacity}% full"
            </span>
          </div>
        }
      </li>
    }
  </ul>
}

fn describe(id: VesselId) -> Text {
  vessel = store.cellar.vessels[id]
  if vessel.is_free() {
    return "is empty, with room for {in_liters(vessel.capacity)}"
  }

  "has {store.cellar.wine_name_in(id)}, with room for {in_liters(vessel.room())}"
}
