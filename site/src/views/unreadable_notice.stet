// Offers each saved cellar that couldn't be read, until the family chooses to forget it.
import browser
import widgets/dialog
import ../store

pub view UnreadableNotice() {
  texts = store.unreadable_texts

  if texts.is_empty() { return }

  <section class="alert danger unreadable" aria-label="Unreadable cellars">
    <p role="alert">
      <strong>"{texts.size.with_noun("saved cellar", "saved cellars")} couldn’t be read."</strong>
      if store.is_sample {
        " The cellar on show is the sample. You can restore a backup from the menu."
      }
    </p>
    <ul>
      for i, text in texts key text {
        <li>
          <span class="start" id="unreadable-{i}">{describe(text)}</span>
          <button class="small" aria-describedby="unreadable-{i}" on.click={download(text, i + 1)}>
            "Download the unreadable cellar"
          </button>
          <button class="ghost small" aria-describedby="unreadable-{i}" on.click={forget(text)}>
            "Forget it"
          </button>
        </li>
      }
    </ul>
  </section>
}

// Most cellars begin alike, so the length helps to tell them apart.
fn describe(text: Str) -> Text {
  length = text.char_count().with_noun("character", "characters")
  start = text.first_bytes(40)
  "“{start}{if start.size < text.size { "…" } else { "" }}”, {length}"
}

fn download(text: Str, number: Int) {
  Files.download(File([text], "marani-unreadable-{number}.json"))
}

action forget(text: Text) {
  skip if running

  if await dialog.confirm(
    "Forget this unreadable cellar?",
    detail: "It’s {describe(text)}. This may be your only copy, and Undo won’t bring it back.",
    accept: "Forget it for good",
    is_destructive: true,
  ) {
    store.forget_unreadable(text)
  }
}
