// Records a planned transfer with the amounts that were really measured.
import ../dialogs
import ../planning
import ../rules/amend { amended }
import ../rules/cellar { Cellar }
import ../rules/plan { Step, after_step }
import ../rules/vessel { Amount }
import ../step_words
import ../store
import ../words { ask_for_amount, explain, in_liters }
import ./liters_input { LitersInput }
import ./parts { Modal, Problem, Review }

fn review(cellar: Cellar, step: Step, amounts: [Amount]) -> Review {
  acts = amended(cellar, step, amounts) catch refusal {
    return :blocked(words.explain_excess(refusal, cellar))
  }

  after = after_step(cellar, acts) catch refusal { return :blocked(explain(refusal, cellar)) }

  var warnings = words.warnings(cellar, after)
  for act in acts {
    if act is :remove(id, liters, :loss) {
      warnings.push(
        "The other {in_liters(liters)} from {cellar.vessels[id].name} will be recorded as lost."
      )
    }
  }

  :ready(acts, warnings)
}

pub view AmendDialog(step: Step) {
  var amounts: List<Amount?> = step.acts.map(act => Amount.of(act.liters()))
  var problem = ""

  live lines = step_words.lines(store.cellar, step)
  live verdict = review(store.cellar, step, @amounts.map(amount => amount else 0))

  fn refuse(at: Size) { @problem = ask_for_amount("in place of {@lines[at]}") }

  fn save() {
    if @amounts.find_where(amount => amount is none) is some(at) { return refuse(at) }
    :ready(acts, _) = copy @verdict else return
    dialogs.close()
    planning.finish_step(acts)
  }

  <Modal title="What did you measure?">
    <form on.submit={save()} on.input={@problem = ""}>
      for i, line in @lines key i {
        <label>
          "In place of {line}"
          <LitersInput required value={edit @amounts[i]} on.refuse={refuse(i)}/>
        </label>
      }
      match @verdict {
        _ if not @problem.is_empty() => <Problem text={@problem}/>
        :ready(_, warnings) => for warning in warnings {
          <p class="alert warning" role="status">{warning}</p>
        }
        :blocked(reason) => <Problem text={reason}/>
      }
      <footer><button class="primary">"Record it"</button></footer>
    </form>
  </Modal>
}
