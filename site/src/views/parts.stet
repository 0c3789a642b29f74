// Small views that several others use.
import icons { Icon }
import widgets/dialog
import ../dialogs

pub view Modal(title: Str, children: view()) {
  // A stray click outside shouldn't throw away a half-filled form.
  <dialog.AlertDialog class="modal" aria-label={title} on.close={dialogs.close()}>
    <header class="top">
      <h2>{title}</h2>
      <button type="button" class="ghost icon" aria-label="Close" on.click={dialogs.close()}>
        <Icon name={icons.x}/>
      </button>
    </header>
    children()
  </dialog.AlertDialog>
}

pub view Problem(text: Str) {
  if not text.is_empty() { <p class="alert danger" role="alert">{text}</p> }
}
