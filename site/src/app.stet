import icons { Icon }
import widgets/dialog
import widgets/tabs
import widgets/toasts
import widgets/tooltips
import ./store
import ./unreadable
import ./views/blends { Blends }
import ./views/board { Board }
import ./views/book_menu { BookMenu }
import ./views/ledger { Ledger }
import ./views/marani { Marani }
import ./views/open_dialog { OpenDialog }
import ./views/planner { Planner }
import ./views/unreadable_notice { UnreadableNotice }
import ./views/vessel_art { VesselShapes }

// An unreadable cellar is erased only after a yes, and nothing else writes past the book's slot.
claim before unreadable.erase(_) { dialog.confirm returned true }
claim never uses Storage.set except [unreadable.erase, unreadable.put_aside, store.save]

table Screen | label: Str {
  cellar     | "Cellar"
  blends     | "Blends"
  ledger     | "Ledger"
}

var screen = Screen.cellar

view Page() {
  <div class="page">
    <header class="masthead">
      <hgroup>
        <h1>"Marani " <span lang="ka">"მარანი"</span></h1>
        <p>"The family’s qvevri cellar board"</p>
      </hgroup>
      <tabs.Tabs
        id="screens"
        class="screens"
        aria-label="Screens"
        items={Screen.all}
        selected={@screen}
        on.select={@screen = value}
      >
        view label(item) { {item.label} }
      </tabs.Tabs>
      <div class="tools">
        <button
          class="ghost"
          aria-label="Undo"
          disabled={not store.can_undo}
          on.click={store.undo_change()}
        >
          <Icon name={icons.undo_2}/><span class="wide-only">"Undo"</span>
        </button>
        <button
          class="ghost"
          aria-label="Redo"
          disabled={not store.can_redo}
          on.click={store.redo_change()}
        >
          <Icon name={icons.redo_2}/><span class="wide-only">"Redo"</span>
        </button>
        <BookMenu/>
      </div>
    </header>
    <UnreadableNotice/>
    <main>
      <tabs.Panel id="screens">
        match @screen {
          :cellar => <div class="workspace"><Marani/><Planner/><Board/></div>
          :blends => <Blends/>
          :ledger => <Ledger/>
        }
      </tabs.Panel>
    </main>
    <OpenDialog/>
    <toasts.ToastList/>
    <tooltips.Tooltips/>
    <VesselShapes/>
  </div>
}
