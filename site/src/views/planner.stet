// The panel that asks what should go to aging, or else shows the sequence for it.
import icons { Icon }
import widgets/toasts
import ../planning
import ../rules/cards { Card, cards_at }
import ../rules/request { Estimate }
import ../rules/vessel { Amount, FillLevel, VesselId }
import ../rules/wine { WineId }
import ../store
import ../words { ask_for_amount, in_liters }
import ./dead_end { DeadEndNotice }
import ./liters_input { LitersInput }
import ./steps { Steps }

pub view Planner() {
  <aside class="panel stack planner" aria-label="Transfer plan" tabindex="-1">
    <h2>"Transfer plan"</h2>
    if planning.plan is some(plan) { <Steps plan={plan}/> } else { <RequestForm/> }
  </aside>
}

view RequestForm() {
  live settling = cards_at(store.cellar, :settling, store.book.card_order)
  live low = store.cellar.low_vessels()
  live listed = planning.goal.listed_wines(store.cellar)

  fn set_level(level: FillLevel) { store.change(book => book.set_level(level)) }

  if store.book.agenda is none {
    <p class="muted">
      "Find a short order of transfers and washes that leaves every aging vessel properly full."
    </p>
  } else {
    <p class="alert warning" role="status">
      <span>
        "The cellar has changed, and the rest of the sequence no longer works. "
        <button class="link" on.click={planning.discard()}>"Dismiss"</button>
      </span>
    </p>
  }
  <label class="level">
    "Keep aging vessels at least"
    <select value={store.cellar.level} on.change={set_level(value)}>
      for level in reverse 80..=100 { <option value="{level}">"{level}% full"</option> }
    </select>
  </label>
  if not @settling.is_empty() {
    <div class="group">
      <h3>"Bring to aging"</h3>
      for card in @settling key card.id.wine { <SettlingWine card={card}/> }
    </div>
  }
  if not @low.is_empty() {
    <div class="group">
      <h3>"Put right"</h3>
      for id in @low {
        vessel = store.cellar.vessels[id]
        <p class="shortfall">
          <strong>{vessel.name}</strong>
          " is {in_liters(vessel.shortfall(store.cellar.level))} short of {store.cellar.wine_name_in(id)}"
        </p>
      }
    </div>
  }
  if not @listed.is_empty() {
    <div class="group">
      <h3>"Bottle what won’t fit"</h3>
      <div class="wine">
        for wine in @listed { <AllowanceField wine={wine}/> }
      </div>
    </div>
  }
  if @low.is_empty() and planning.goal.wines.is_empty() {
    <p class="alert success">
      "There’s nothing to plan. No aging wine is low, and no settling wine is ticked."
    </p>
  } else if planning.dead_end is some(dead_end) {
    <DeadEndNotice dead_end={dead_end}/>
  } else {
    <button
      class="primary"
      aria-busy={planning.find_sequence.running}
      on.click={planning.find_sequence()}
    >
      <Icon name={icons.route}/>"Find a sequence"
    </button>
  }
}

view SettlingWine(card: Card) {
  live is_included = planning.goal.wines.has(card.id.wine)

  fn include(is_checked: Bool) { store.change(book => book.include(card.id.wine, is_checked)) }

  <div class="wine">
    <label>
      <input
        type="checkbox"
        aria-label="Bring {card.name} to aging"
        checked={@is_included}
        on.change={include(checked)}
      />
      <span>
        <strong>{card.name}</strong> <span class="muted">" {in_liters(card.liters)}"</span>
      </span>
    </label>
    if @is_included {
      for id in card.vessels { <SedimentField id={id}/> }
    }
  </div>
}

view SedimentField(id: VesselId) {
  live vessel = store.cellar.vessels[id]

  fn estimate(liters: Amount) {
    lot = @vessel.lot() else return
    if liters > lot.liters {
      return toasts.show(words.explain(:too_little(id), store.cellar))
    }

    store.change(book => book.estimate(Estimate { vessel: id, lot, liters }))
  }

  <AmountField
    label="Sediment expected in {@vessel.name}"
    which="of sediment expected in {@vessel.name}"
    liters={planning.goal.sediment_in(store.cellar, id)}
    on.enter={estimate(value)}
  />
}

view AllowanceField(wine: WineId) {
  name = store.cellar.wines.get(wine)?.name else return

  <AmountField
    label="{name} that may be bottled"
    which="of {name} that may be bottled"
    liters={store.book.request.allowances.for_wine(wine)}
    on.enter={store.change(book => book.allow(wine, value))}
  />
}

// Saves as it's changed. After a blank or a refusal, it shows what's saved again.
view AmountField(label: Str, which: Str, liters: Amount?, on.enter: Amount) {
  // Only a form tells the page of an entry that isn't an amount, so each change sends one.
  // allow(form-timing): The form has just this field, whose own handler saves it.
  <form on.change={form.submit()} on.submit={}>
    <label class="amount">
      {label}
      <span class="input">
        <LitersInput
          value={liters}
          on.change={if value is some(entered) { on.enter(entered) }}
          on.refuse={toasts.show(ask_for_amount(which))}
          on.invalid={form.reset()}
        />
        <span aria-hidden="true">"L"</span>
      </span>
    </label>
  </form>
}
