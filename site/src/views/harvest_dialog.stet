// Starts a new wine fermenting.
import ../dialogs
import ../rules/move { check_placed }
import ../rules/shares { Choice, share_out }
import ../rules/vessel { Liters }
import ../rules/wine { Color }
import ../store
import ../words { ask_for_liters, explain, explain_mistake }
import ./forms { Form, Messages }
import ./liters_input { LitersInput }
import ./parts { Modal }
import ./vessel_picker { VesselPicker }
import ./wine_fields { WineFields, name_problem }

const liters_problem = ask_for_liters("pressed")

pub view HarvestDialog() {
  var name = ""
  var color = Color.amber
  var liters: Liters? = none
  var choices: List<Choice> = []

  live feedback = forms.feedback()
  live free = store.cellar.vessels_where(vessel => vessel.is_free())
  live shares = share_out(store.cellar, Int(@liters else 0), @choices, :fermenting)

  fn save() -> Text? {
    if name_problem(@name) is some(text) { return text }
    pressed = @liters else return liters_problem
    check_placed(pressed, @shares) catch mistake { return explain_mistake(mistake, store.cellar) }

    store.harvest(@name.trim(), @color, copy @shares) catch refusal {
      return explain(refusal, store.cellar)
    }

    dialogs.close()
    none
  }

  <Modal title="Add a wine">
    <Form feedback={@feedback} save={save}>
      <div class="fields">
        <WineFields name={edit @name} color={edit @color}/>
        <label>
          "Liters pressed"
          <LitersInput required value={edit @liters} on.refuse={@feedback.refuse(liters_problem)}/>
        </label>
      </div>
      <div>
        <h3>"It ferments in"</h3>
        <VesselPicker
          offered={@free}
          choices={edit @choices}
          shares={@shares}
          stage={:fermenting}
          on.problem={@feedback.refuse(value)}
        />
      </div>
      <Messages feedback={@feedback}/>
      <footer><button class="primary">"Start fermenting"</button></footer>
    </Form>
  </Modal>
}
