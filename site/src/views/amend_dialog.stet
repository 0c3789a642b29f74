// Records a planned transfer with the amounts that were really measured.
import ../dialogs
import ../planning
import ../rules/amend { amended }
import ../rules/cellar { Cellar }
import ../rules/plan { Step, after_step }
import ../rules/vessel { Amount }
import ../step_words
import ../store
import ../words { ask_for_amount, explain, in_liters }
import ./forms { Form, Messages, Review }
import ./liters_input { LitersInput }
import ./parts { Modal }

fn review(cellar: Cellar, step: Step, amounts: [Amount]) -> Review {
  acts = amended(cellar, step, amounts) catch refusal {
    return :blocked(words.explain_excess(refusal, cellar))
  }

  after = after_step(cellar, acts) catch refusal { return :blocked(explain(refusal, cellar)) }

  var warnings = words.warnings(cellar, after)
  for act in acts {
    if act is :remove(id, liters, :loss) {
      warnings.push(
        "The other {in_liters(liters)} from {cellar.vessels[id].name} will be recorded as lost."
      )
    }
  }

  :ready(acts, warnings)
}

pub view AmendDialog(step: Step) {
  var amounts: List<Amount?> = step.acts.map(act => Amount.of(act.liters()))

  live lines = step_words.lines(store.cellar, step)
  live verdict = review(store.cellar, step, @amounts.map(amount => amount else 0))
  live feedback = forms.feedback(at_once: @verdict.problem())

  fn ask_for(at: Size) -> Text { ask_for_amount("in place of {@lines[at]}") }

  fn save() -> Text? {
    if @amounts.find_where(amount => amount is none) is some(at) { return ask_for(at) }
    :ready(acts, _) = copy @verdict else return @verdict.problem()
    dialogs.close()
    planning.finish_step(acts)
    none
  }

  <Modal title="What did you measure?">
    <Form feedback={@feedback} save={save}>
      for i, line in @lines key i {
        <label>
          "In place of {line}"
          <LitersInput required value={edit @amounts[i]} on.refuse={@feedback.refuse(ask_for(i))}/>
        </label>
      }
      <Messages feedback={@feedback} warnings={@verdict.warnings()}/>
      <footer><button class="primary">"Record it"</button></footer>
    </Form>
  </Modal>
}
