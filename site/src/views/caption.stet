// Says whether the drawing shows today or a planned step, with the buttons for each.
import icons { Icon }
import ../dialogs
import ../preview
import ../store

pub view Caption() {
  <div class="caption">
    if preview.scene is some(scene) {
      <p class="ahead">"Preview · after step {scene.number}"</p>
      <h2 aria-live="polite">{scene.title}</h2>
      <div class="row">
        <button
          class="small icon"
          aria-label="Previous step"
          disabled={scene.at == 0}
          on.click={preview.show(scene.at - 1)}
        >
          <Icon name={icons.chevron_left}/>
        </button>
        <button
          class="small icon"
          aria-label="Next step"
          disabled={scene.is_last}
          on.click={preview.show(scene.at + 1)}
        >
          <Icon name={icons.chevron_right}/>
        </button>
        <button class="small" on.click={preview.leave()}>"Back to today"</button>
      </div>
    } else {
      <h2>"The cellar today"</h2>
      <p>
        "Open a vessel to wash it, or to record a loss."
        if store.is_sample { " This cellar is a sample, and the ⋯ menu starts your own." }
      </p>
      <div class="row">
        <button class="small" on.click={dialogs.open(:new_vessel)}>
          <Icon name={icons.plus}/>"Add a vessel"
        </button>
      </div>
    }
  </div>
}
