// How a form refuses an entry. Its `save` returns the problem, or one of its fields reports one.
// That's then shown until something is typed or ticked, or the form is sent again.
import ../rules/act { Act, Refusal }
import ./parts { Problem }

// What a form would record as it stands, or why it can't be sent.
pub type Review = ready(acts: List<Act>, warnings: List<Text>) | blocked(problem: Text)

pub fn Review.problem(self) -> Text? {
  if self is :blocked(problem) { problem } else { none }
}

pub fn Review.warnings(self) -> List<Text> {
  if self is :ready(_, warnings) { warnings } else { [] }
}

// A form that checks its entries as they're typed passes in the problem that they have now. That's
// shown `at_once`, or only `once_sent`, and follows the entries from then on.
pub helper feedback(at_once: Text? = none, once_sent: Text? = none) {
  var refusal: Text? = none
  var was_sent = false

  live standing = if @was_sent and once_sent is not none { once_sent } else { at_once }
  pub live problem = if @refusal is none { @standing } else { @refusal }

  pub fn refuse(text: Text) { @refusal = text }
  pub fn note_entry() { @refusal = none }

  pub fn note_sending() {
    @refusal = none
    @was_sent = true
  }
}

pub view Form(
  feedback: feedback,
  save: later nonblocking fn() -> Text? fails Refusal,
  children: view(),
) {
  fn send() {
    feedback.note_sending()
    if save() is some(problem) { feedback.refuse(problem) }
  }

  <form on.submit={send()} on.input={feedback.note_entry()}>children()</form>
}

// The form's problem, or else what someone should know before they send it.
pub view Messages(feedback: feedback, warnings: List<Text> = []) {
  if feedback.problem is some(problem) {
    <Problem text={problem}/>
  } else {
    for warning in warnings { <p class="alert warning" role="status">{warning}</p> }
  }
}
