// The four columns of wine cards.
import icons { Icon }
import extra/sortable
import widgets/toasts
import ../dialogs
import ../rules/cards { Card, CardId, bottles, card_for, cards_at }
import ../rules/vessel { VesselId }
import ../rules/wine { Stage }
import ../store
import ../words { in_liters }

table when_empty(stage: Stage) -> Str {
  :fermenting => "A new wine starts here."
  :settling   => "Wine rests here while its sediment sinks."
  :aging      => "Clear wine ages here, in nearly full vessels."
  :bottled    => "Nothing has been bottled yet."
}

table verb(stage: Stage) -> Str {
  :fermenting => "Ferment"
  :settling   => "Settle"
  :aging      => "Age"
  :bottled    => "Bottle"
}

pub view Board() {
  live columns = Stage.all.map(stage => cards_at(store.cellar, stage, store.book.card_order))
  live board = sortable.board(@columns, card => card.id, card => card.name, on.move: drop(value))

  fn drop(move: sortable.Move<CardId>) {
    stage = Stage.all[move.to.list]
    if stage == move.id.stage {
      reorder(move)
    } else if stage == move.id.stage.next() {
      dialogs.open(:move(card_for(store.cellar, move.id), stage))
    } else {
      toasts.show(words.explain(:wrong_stage, store.cellar))
    }
  }

  fn reorder(move: sortable.Move<CardId>) {
    var order = @columns.flat_map(column => column.map(card => card.id))
    move.apply(edit order, id => id)
    store.change(book => book.order_cards(order))
  }

  <div class="board">
    for at, stage in Stage.all key stage {
      <section class="column stage-{stage.name}">
        <header>
          <h2>{stage.label}</h2>
          <span class="total">{in_liters(@columns[at].sum(card => card.liters))}</span>
        </header>
        if @columns[at].is_empty() { <p class="hint">{when_empty(stage)}</p> }
        <sortable.Column class="cards" board={@board} index={at} label={stage.label}>
          view row(card) { <WineCard card={card}/> }
        </sortable.Column>
        if stage == :fermenting {
          <button class="ghost small" on.click={dialogs.open(:harvest)}>
            <Icon name={icons.plus}/>"Add a wine"
          </button>
        }
      </section>
    }
  </div>
}

view WineCard(card: Card) {
  wine = store.cellar.wines.get(card.id.wine) else return

  <article class="wine-card" style.--wine={wine.color.paint}>
    <header>
      <h3>{card.name}</h3>
      <span class="liters">{in_liters(card.liters)}</span>
    </header>
    for id in card.vessels { <VesselLine id={id}/> }
    if card.id.stage == :bottled {
      <p class="line">"{bottles(card.liters).with_noun("bottle", "bottles")} of 0.75 L"</p>
    }
    if card.id.stage.next() is some(next) {
      <footer>
        <button
          class="small ghost"
          aria-label="Transfer {card.name}, {card.id.stage.name}"
          on.click={dialogs.open(:move(card, card.id.stage))}
        >
          "Transfer"
        </button>
        <button
          class="small"
          aria-label="{verb(next)} {card.name}"
          on.click={dialogs.open(:move(card, next))}
        >
          {verb(next)}<Icon name={icons.arrow_right}/>
        </button>
      </footer>
    }
  </article>
}

view VesselLine(id: VesselId) {
  vessel = store.cellar.vessels.get(id) else return
  is_low = vessel.is_low(store.cellar.level)

  <p class="line">
    <span>{vessel.name}</span>
    <span class.low={is_low}>
      if is_low { "Low · " } "{vessel.percent()}%"
    </span>
    <i class="gauge"><i style.width="{vessel.percent()}%"></i></i>
  </p>
}
