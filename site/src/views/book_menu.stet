// Backs up the cellar book, or replaces all of it.
import browser
import icons { Icon }
import json
import uploads
import widgets/dialog
import widgets/menus
import ../dialogs
import ../rules/book { Book }
import ../rules/sample { sample_book }
import ../store
import ./parts { Modal, Problem }

pub view BookMenu() {
  <menus.Menu class="ghost icon" aria-label="Backups and starting over">
    view label() { <Icon name={icons.ellipsis}/> }
    <menus.MenuItem on.click={download()}>"Download a backup"</menus.MenuItem>
    <menus.MenuItem on.click={dialogs.open(:restore)}>"Restore a backup"</menus.MenuItem>
    <menus.MenuItem on.click={start_over(Book())}>"Start an empty cellar"</menus.MenuItem>
    <menus.MenuItem on.click={start_over(sample_book(store.today()))}>
      "Load the sample cellar"
    </menus.MenuItem>
  </menus.Menu>
  <dialog.ConfirmDialog/>
}

fn download() {
  Files.download(File([json.encode(store.book)], "marani-{store.today()}.json"))
}

action start_over(fresh: Book) {
  skip if running

  detail = "Its vessels, wines and journal will be replaced. Undo brings them back, until you leave the page."
  if await dialog.confirm(
    "Replace this cellar?",
    detail: detail,
    accept: "Replace it",
    is_destructive: true,
  ) {
    store.change(book => book = fresh)
  }
}

pub view RestoreDialog() {
  var problem = ""

  action restore(file: File) {
    restart if running

    text = (await Files.read_text(file)) else ""
    restored = json.try_decode<Book>(text) else {
      @problem = "That isn’t a cellar backup, or its liters don’t add up. Nothing was changed."
      return
    }

    store.change(book => book = restored)
    dialogs.close()
  }

  <Modal title="Restore a backup">
    <p>"The backup takes the place of the cellar that’s here now."</p>
    <uploads.FileButton accept=".json" on.files={for file in value { restore(file) }}>
      "Choose a backup file"
    </uploads.FileButton>
    <Problem text={@problem}/>
  </Modal>
}
