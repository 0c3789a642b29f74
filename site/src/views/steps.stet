// A sequence as a list to work through.
import icons { Icon }
import ../dialogs
import ../planning
import ../preview
import ../rules/allowances { Allowances }
import ../rules/plan { Plan }
import ../step_words
import ../store
import ../words

pub view Steps(plan: Plan) {
  live washes = plan.steps.count(step => step.is_wash())
  live bottled = Allowances.used(plan.states[0], plan.end())

  <p class="summary">
    <strong>
      {(plan.steps.size - @washes).with_noun("transfer", "transfers")}
      if @washes > 0 { " and {@washes.with_noun("wash", "washes")}" }
    </strong>
    " to go. Then every aging vessel will be at least {store.cellar.level}% full."
  </p>
  if @bottled.total() > 0 {
    <p class="bottling">"It bottles {words.liters_of_each(@bottled, plan.end())}."</p>
  }
  <ol class="steps">
    for i, title in planning.done key i {
      <li class="done"><span class="marker"><Icon name={icons.check}/></span><s>{title}</s></li>
    }
    for at in 0..plan.steps.size key planning.done.size + at {
      <StepItem plan={plan} at={at} number={planning.done.size + at + 1}/>
    }
  </ol>
  <div class="row">
    <button on.click={preview.play()}><Icon name={icons.play}/>"Play it through"</button>
    <button class="ghost" on.click={planning.discard()}>"Discard this plan"</button>
  </div>
}

view StepItem(plan: Plan, at: Size, number: Int) {
  step = plan.steps.get(at) else return
  (before, after) = (plan.states[at], plan.states[at + 1])

  <li class.next={at == 0} class.wash={step.is_wash()} class.previewed={preview.scene?.at == at}>
    <span class="marker">"{number}"</span>
    <div class="body">
      <h3>{step_words.title(before, step)}</h3>
      for line in step_words.lines(before, step) { <p>{line}</p> }
      for warning in words.warnings(before, after) { <p class="warning">{warning}</p> }
      if at == 0 {
        <div class="row">
          // The next step's button can land under the pointer, so a double click counts once.
          <button
            class="primary small"
            on.click={if event.click_count <= 1 { planning.finish_step(step.acts) }}
          >
            <Icon name={icons.check}/>"Mark as done"
          </button>
          if not step.is_wash() {
            <button class="ghost small" on.click={dialogs.open(:amend(step))}>
              "Other amounts"
            </button>
          }
        </div>
      }
    </div>
    <button
      class="ghost icon small"
      aria-label="Preview step {number}"
      data-tip="Show the cellar after this step"
      on.click={preview.show(at)}
    >
      <Icon name={icons.eye}/>
    </button>
  </li>
}
