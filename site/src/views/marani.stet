// The cellar in cross-section: jars stand on the floor, and qvevri are buried beneath it.
import ../dialogs
import ../preview
import ../rules/cellar { Cellar }
import ../rules/vessel { Vessel, VesselId }
import ../store
import ../words { in_liters }
import ./caption { Caption }
import ./vessel_art { VesselArt }

pub view Marani() {
  cellar = preview.scene?.after else store.cellar

  <section
    class="marani"
    id="marani"
    class.ahead={preview.scene is not none}
    aria-label="The cellar"
  >
    <div class="room">
      <Caption/>
      <div class="jars">
        for id in cellar.vessels_of(:jar) { <VesselButton cellar={cellar} id={id}/> }
      </div>
    </div>
    <div class="earth">
      for id in cellar.vessels_of(:qvevri) { <VesselButton cellar={cellar} id={id}/> }
      if cellar.vessels_of(:qvevri).is_empty() {
        <p class="bare">"No qvevri are buried here yet. Add a vessel to begin."</p>
      }
    </div>
  </section>
}

// In pixels. A drawing's area follows its capacity, but the smallest stay large enough to read.
fn drawn_width(cellar: Cellar, vessel: Vessel) -> F64 {
  largest = cellar.vessels_of(vessel.kind).map(id => cellar.vessels[id].capacity).max()
  scale = (F64(vessel.capacity) / F64(largest else vessel.capacity)).sqrt()
  max(scale, 0.35) * (if vessel.kind == :jar { 42.0 } else { 128.0 })
}

// What the step that's being previewed does to a vessel.
fn change_to(id: VesselId) -> Text? {
  scene = try preview.scene
  (before, after) = (scene.before.vessels[id], scene.after.vessels[id])
  gain = after.liters() - before.liters()
  if gain > 0 { return "+{in_liters(gain)}" }
  if gain < 0 { return "−{in_liters(-gain)}" }
  if before == after { none } else { "Washed" }
}

fn open(id: VesselId) {
  preview.leave()
  dialogs.open(:vessel(id))
}

view VesselButton(cellar: Cellar, id: VesselId) {
  vessel = cellar.vessels.get(id) else return

  <button
    class="plain vessel"
    aria-label="Open {vessel.name}"
    aria-describedby="vessel-{id}"
    class.changed={change_to(id) is not none}
    on.click={open(id)}
  >
    <VesselArt cellar={cellar} vessel={vessel} width={drawn_width(cellar, vessel)}/>
    if change_to(id) is some(change) { <span class="change">{change}</span> }
    <span class="label" id="vessel-{id}">
      <strong>{vessel.name}</strong>
      if vessel.lot() is some(lot) {
        <span>{cellar.wines[lot.wine].name}</span>
        <span class="amount">"{lot.liters.with_commas()} / {in_liters(vessel.capacity)}"</span>
        if vessel.is_low(cellar.level) {
          <span class="state low">"Low · {vessel.percent()}%"</span>
        } else if lot.stage == :aging {
          <span class="state full">"Aging · {vessel.percent()}%"</span>
        } else {
          <span class="state">{lot.stage.label}</span>
        }
      } else {
        <span class="amount">"Empty"</span>
        <span class="amount">{in_liters(vessel.capacity)}</span>
        if vessel.contents == :unwashed {
          <span class="state unwashed">"Unwashed"</span>
        } else {
          <span class="state">"Clean"</span>
        }
      }
    </span>
  </button>
}
