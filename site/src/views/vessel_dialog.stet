// One vessel up close, with the jobs that involve no other: a wash, a loss, or an edit.
import icons { Icon }
import ../dialogs
import ../rules/vessel { Kind, Liters, Vessel, VesselId }
import ../store
import ../words { ask_for_liters, explain, is_same_name }
import ./forms { Form, Messages }
import ./liters_input { LitersInput }
import ./parts { Modal }
import ./vessel_art { VesselArt }

const loss_problem = ask_for_liters("lost")
const capacity_problem = ask_for_liters("that it holds")

pub view VesselDialog(id: VesselId) {
  vessel = store.cellar.vessels.get(id) else return

  <Modal title={vessel.name}>
    <div class="portrait">
      <VesselArt cellar={store.cellar} vessel={vessel} width="84"/>
      <div class="stack">
        <p class="condition">{words.condition(store.cellar, id)}</p>
        if vessel.contents == :unwashed {
          <button class="primary" on.click={store.record([:wash(id)])}>
            <Icon name={icons.droplets}/>"Mark as washed"
          </button>
        }
      </div>
    </div>
    if vessel.liters() > 0 { <LossForm id={id}/> }
    <details>
      <summary>"Edit this vessel"</summary>
      <VesselForm id={id} first={vessel}/>
    </details>
  </Modal>
}

pub view NewVesselDialog() {
  <Modal title="Add a vessel"><VesselForm id={none} first={none}/></Modal>
}

view LossForm(id: VesselId) {
  var liters: Liters? = none
  var reason = ""

  live feedback = forms.feedback()

  fn save() -> Text? {
    lost = @liters else return loss_problem
    store.record_loss(id, lost, @reason.trim()) catch refusal {
      return explain(refusal, store.cellar)
    }

    dialogs.close()
    none
  }

  <Form feedback={@feedback} save={save}>
    <div class="fields">
      <label>
        "Liters lost"
        <LitersInput required value={edit @liters} on.refuse={@feedback.refuse(loss_problem)}/>
      </label>
      <label>
        "Reason" <input maxlength="60" placeholder="Evaporated, tasted…" value={edit @reason}/>
      </label>
      <button>"Record the loss"</button>
    </div>
    <Messages feedback={@feedback}/>
  </Form>
}

view VesselForm(id: VesselId?, first: Vessel?) {
  var name: Text = first?.name else ""
  var kind = first?.kind else Kind.qvevri
  var capacity: Liters? = first?.capacity

  live feedback = forms.feedback()

  fn save() -> Text? {
    liters = @capacity else return capacity_problem
    namesakes =
      store.cellar.vessels_where(it => it.contents != :retired and is_same_name(it.name, @name))
    if @name.is_blank() or namesakes.any(other => other != id) {
      return "Give the vessel a name of its own."
    }

    store.save_vessel(id, @name.trim(), @kind, liters) catch refusal {
      return explain(refusal, store.cellar)
    }

    dialogs.close()
    none
  }

  fn retire(vessel: VesselId) {
    store.change(book => book.retire(vessel))
    dialogs.close()
  }

  <Form feedback={@feedback} save={save}>
    <div class="fields">
      <label>
        "Name" <input required maxlength="24" autofocus={id is none} value={edit @name}/>
      </label>
      <label>
        "Kind"
        <select value={edit @kind}>
          <option value="qvevri">"Qvevri"</option>
          <option value="jar">"Spare jar"</option>
        </select>
      </label>
      <label>
        "Capacity in liters"
        <LitersInput
          required
          value={edit @capacity}
          on.refuse={@feedback.refuse(capacity_problem)}
        />
      </label>
    </div>
    <Messages feedback={@feedback}/>
    <footer>
      if id is some(vessel) and first is some(shown) and shown.is_free() {
        <button type="button" class="ghost" on.click={retire(vessel)}>"Retire this vessel"</button>
      }
      <button class="primary">"Save the vessel"</button>
    </footer>
  </Form>
}
