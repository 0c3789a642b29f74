import icons { Icon }
import widgets/toasts
import widgets/tooltips
import ./store
import ./views/board { Board }
import ./views/marani { Marani }
import ./views/open_dialog { OpenDialog }
import ./views/planner { Planner }
import ./views/vessel_art { VesselShapes }

view Page() {
  <div class="page">
    <header class="masthead">
      <hgroup>
        <h1>"Marani " <span lang="ka">"მარანი"</span></h1>
        <p>"The family’s qvevri cellar board"</p>
      </hgroup>
      <div class="tools">
        <button
          class="ghost"
          aria-label="Undo"
          disabled={not store.can_undo}
          on.click={store.undo_change()}
        >
          <Icon name={icons.undo_2}/><span class="wide-only">"Undo"</span>
        </button>
        <button
          class="ghost"
          aria-label="Redo"
          disabled={not store.can_redo}
          on.click={store.redo_change()}
        >
          <Icon name={icons.redo_2}/><span class="wide-only">"Redo"</span>
        </button>
      </div>
    </header>
    <main class="workspace">
      <Marani/>
      <Planner/>
      <Board/>
    </main>
    <OpenDialog/>
    <toasts.ToastList/>
    <tooltips.Tooltips/>
    <VesselShapes/>
  </div>
}
