// Corrects a loss that was typed too large.
import widgets/toasts
import ../dialogs
import ../rules/cellar { Cellar }
import ../rules/loss { Loss }
import ../rules/vessel { Amount }
import ../store
import ../words { ask_for_correction, explain, in_liters }
import ./forms { Form, Messages }
import ./liters_input { LitersInput }
import ./parts { Modal }

// A refusal isn't shown until the form is sent, so it gives no warning here.
fn warnings_for(cellar: Cellar, loss: Loss, really_lost: Amount?) -> List<Text> {
  var after = copy cellar
  _ = {
    lot = loss.excess(really_lost else return []) else return []
    after.give_back(lot, loss.vessel)
  } catch _ {
    return []
  }

  var warnings = words.warnings(cellar, after)
  vessel = after.vessels[loss.vessel]
  if cellar.vessels[loss.vessel].contents == :clean and vessel.lot() is some(lot) {
    wine = "{in_liters(lot.liters)} of {after.wine_name_in(loss.vessel)}"
    warnings.insert(0, "{vessel.name} is empty now. It will have {wine}, {lot.stage.name}.")
  }

  warnings
}

pub view CorrectionDialog(line: Size) {
  loss = store.book.losses.get(line) else return
  entry = store.book.journal[line]

  <Modal title="Correct a loss">
    <p class="loss-line">"{entry.wine}, {entry.day}. {entry.detail}"</p>
    <CorrectionForm line={line} loss={loss}/>
  </Modal>
}

view CorrectionForm(line: Size, loss: Loss) {
  var liters: Amount? = loss.standing()

  live feedback = forms.feedback()
  live liters_problem = ask_for_correction(loss.standing())

  fn save() -> Text? {
    really_lost = @liters else return @liters_problem
    if really_lost == loss.standing() {
      dialogs.close()
      return none
    }

    // Another tab may have changed the book unheard, and this line may now be some other loss.
    shown = copy store.book
    store.catch_up()
    if store.book != shown {
      toasts.show("The cellar was changed in another tab, so this correction wasn’t saved.")
      return none
    }

    store.correct_loss(line, really_lost) catch refusal { return explain(refusal, store.cellar) }
    dialogs.close()
    none
  }

  <Form feedback={@feedback} save={save}>
    <label>
      "Liters really lost"
      <LitersInput
        required
        autofocus
        value={edit @liters}
        on.refuse={@feedback.refuse(@liters_problem)}
      />
    </label>
    <Messages feedback={@feedback} warnings={warnings_for(store.cellar, loss, @liters)}/>
    <footer><button class="primary">"Save the correction"</button></footer>
  </Form>
}
