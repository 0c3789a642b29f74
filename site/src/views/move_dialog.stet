// Moves a card's wine to its next stage, or between vessels within a stage.
import ../dialogs
import ../rules/act { Act }
import ../rules/cards { Card }
import ../rules/cellar { Cellar }
import ../rules/move { Draw, Mistake, Move }
import ../rules/shares { Choice }
import ../rules/vessel { Amount, Liters, Vessel, VesselId }
import ../rules/wine { Stage }
import ../store
import ../words { ask_for_amount, ask_for_liters, explain, explain_mistake, in_liters }
import ./forms { Form, Messages, Review }
import ./liters_input { LitersInput }
import ./parts { Modal }
import ./vessel_picker { VesselPicker }

// One of the card's vessels, as the form has it.
data Source {
  key vessel: VesselId,
  is_chosen: Bool,
  liters: Liters?,
  sediment: Amount? = none,
  loss: Amount? = none,
}

fn Source.draw(self) -> Draw? {
  if not @is_chosen { return none }
  Draw { vessel: @vessel, liters: try @liters, sediment: @sediment else 0, loss: @loss else 0 }
}

// A move within a stage is usually a top-up, so it starts with just the smallest vessel ticked.
fn sources_for(cellar: Cellar, card: Card, stage: Stage) -> List<Source> {
  smallest = card.vessels.min_by(id => cellar.vessels[id].liters())
  card.vessels.map(id => Source {
    vessel: id,
    is_chosen: stage != card.id.stage or smallest == id,
    liters: Liters.of(cellar.vessels[id].liters()),
  })
}

// Wine that stays where it is goes on whole, so only the ticks count.
fn acts_in_place(sources: [Source]) -> List<Act> {
  ticked = sources.filter(source => source.is_chosen)
  if ticked.is_empty() { fail Mistake.no_source }
  ticked.map(source => Act.advance(source.vessel))
}

fn ask_for_draw(vessel: Vessel) -> Text { ask_for_liters("taken out of {vessel.name}") }

fn review(cellar: Cellar, sources: [Source], move: Move, stays: Bool) -> Review {
  if not stays and sources.first_where(it => it.is_chosen and it.liters is none) is some(blank) {
    return :blocked(ask_for_draw(cellar.vessels[blank.vessel]))
  }

  acts = (if stays { acts_in_place(sources) } else { move.acts(cellar) }) catch mistake {
    return :blocked(explain_mistake(mistake, cellar))
  }

  after = cellar.after(acts) catch refusal { return :blocked(explain(refusal, cellar)) }
  :ready(acts, words.warnings(cellar, after))
}

fn title(card: Card, stage: Stage) -> Text {
  if stage == card.id.stage { return "Transfer {card.name}" }
  if stage == :bottled { "Bottle {card.name}" } else { "Move {card.name} to {stage.name}" }
}

pub view MoveDialog(card: Card, stage: Stage) {
  var sources = sources_for(store.cellar, card, stage)
  var choices: List<Choice> = []
  var stays = false

  live draws = @sources.filter_map(source => source.draw())
  live offered =
    store.cellar.homes_for(card.id.wine, stage).filter(id => @draws.all(draw => draw.vessel != id))
  live move = Move { draws: @draws, stage, choices: @choices.filter(it => @offered.has(it.vessel)) }
  live verdict = review(store.cellar, @sources, @move, @stays)
  live feedback = forms.feedback(once_sent: @verdict.problem())

  fn save() -> Text? {
    :ready(acts, _) = copy @verdict else return @verdict.problem()
    store.record(acts)
    dialogs.close()
    none
  }

  <Modal title={title(card, stage)}>
    <Form feedback={@feedback} save={save}>
      for i, source in @sources key source.vessel {
        <SourceFields
          source={edit @sources[i]}
          stays={@stays}
          on.problem={@feedback.refuse(value)}
        />
      }
      if stage != card.id.stage and stage != :bottled {
        <label>
          <input type="checkbox" role="switch" checked={edit @stays}/>
          "Leave it where it is, on its sediment"
        </label>
      }
      if not @stays {
        clear = in_liters(max(@move.clear_liters(), 0))
        if stage == :bottled {
          <h3>"{clear} goes into bottles"</h3>
        } else {
          <div>
            <h3>"{clear} of wine goes into"</h3>
            <VesselPicker
              offered={@offered}
              choices={edit @choices}
              shares={@move.shares(store.cellar)}
              stage={stage}
              on.problem={@feedback.refuse(value)}
            />
          </div>
        }
      }
      <Messages feedback={@feedback} warnings={@verdict.warnings()}/>
      <footer><button class="primary">"Record it"</button></footer>
    </Form>
  </Modal>
}

view SourceFields(edit source: Source, stays: Bool, on.problem: Text) {
  vessel = store.cellar.vessels[@source.vessel]

  <div class="source">
    <label>
      <input type="checkbox" aria-label="From {vessel.name}" checked={edit @source.is_chosen}/>
      <span>
        <strong>{vessel.name}</strong> <span class="muted">
          " has {in_liters(vessel.liters())}"
        </span>
      </span>
    </label>
    if @source.is_chosen and not stays {
      <div class="fields">
        <label>
          "Liters taken out"
          <LitersInput
            required
            aria-label="Liters taken out of {vessel.name}"
            value={edit @source.liters}
            on.refuse={on.problem(ask_for_draw(vessel))}
          />
        </label>
        <label>
          "Of that, sediment"
          <LitersInput
            placeholder="0"
            aria-label="Sediment in {vessel.name}"
            value={edit @source.sediment}
            on.refuse={on.problem(ask_for_amount("of sediment in {vessel.name}"))}
          />
        </label>
        <label>
          "Of that, lost"
          <LitersInput
            placeholder="0"
            aria-label="Lost from {vessel.name}"
            value={edit @source.loss}
            on.refuse={on.problem(ask_for_amount("lost from {vessel.name}"))}
          />
        </label>
      </div>
    }
  </div>
}
