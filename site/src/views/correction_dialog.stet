// Corrects a loss that was typed too large.
import widgets/toasts
import ../dialogs
import ../rules/cellar { Cellar }
import ../rules/loss { Loss }
import ../rules/vessel { Amount }
import ../store
import ../words { ask_for_correction, explain, in_liters }
import ./liters_input { LitersInput }
import ./parts { Modal, Problem }

// A refusal isn't shown until the form is sent, so it gives no warning here.
fn warnings_for(cellar: Cellar, loss: Loss, really_lost: Amount?) -> List<Text> {
  var after = copy cellar
  _ = {
    lot = loss.excess(really_lost else return []) else return []
    after.give_back(lot, loss.vessel)
  } catch _ {
    return []
  }

  var warnings = words.warnings(cellar, after)
  vessel = after.vessels[loss.vessel]
  if cellar.vessels[loss.vessel].contents == :clean and vessel.lot() is some(lot) {
    wine = "{in_liters(lot.liters)} of {after.wine_name_in(loss.vessel)}"
    warnings.insert(0, "{vessel.name} is empty now. It will have {wine}, {lot.stage.name}.")
  }

  warnings
}

pub view CorrectionDialog(line: Size) {
  loss = store.book.losses.get(line) else return
  entry = store.book.journal[line]

  <Modal title="Correct a loss">
    <p class="loss-line">"{entry.wine}, {entry.day}. {entry.detail}"</p>
    <CorrectionForm line={line} loss={loss}/>
  </Modal>
}

view CorrectionForm(line: Size, loss: Loss) {
  var liters: Amount? = loss.standing()
  var problem = ""

  fn refuse() { @problem = ask_for_correction(loss.standing()) }

  fn save() {
    really_lost = @liters else return refuse()
    if really_lost == loss.standing() { return dialogs.close() }

    // Another tab may have changed the book unheard, and this line may now be some other loss.
    shown = copy store.book
    store.catch_up()
    if store.book != shown {
      return toasts.show("The cellar was changed in another tab, so this correction wasn’t saved.")
    }

    store.correct_loss(line, really_lost) catch refusal {
      @problem = explain(refusal, store.cellar)
      return
    }

    dialogs.close()
  }

  <form on.submit={save()} on.input={@problem = ""}>
    <label>
      "Liters really lost"
      <LitersInput required autofocus value={edit @liters} on.refuse={refuse()}/>
    </label>
    <Problem text={@problem}/>
    for warning in warnings_for(store.cellar, loss, @liters) {
      <p class="alert warning" role="status">{warning}</p>
    }
    <footer><button class="primary">"Save the correction"</button></footer>
  </form>
}
