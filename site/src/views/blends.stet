// The blends that the family has named, and which of them it permits.
import ../rules/wine { Color, Recipe, Wine, WineId }
import ../store
import ../words { explain }
import ./forms { Form, Messages }
import ./wine_fields { WineFields, name_problem }

pub view Blends() {
  <div class="blends">
    <section class="panel stack">
      <h2>"The family’s blends"</h2>
      <p class="muted">
        "Two wines can share a vessel only if that very pair is permitted here. Even then, the planner blends only when it finds no other way."
      </p>
      for id, wine in store.cellar.wines key id {
        if wine.recipe is some(recipe) { <BlendRow id={id} wine={wine} recipe={recipe}/> }
      }
      if store.cellar.wines.all(wine => wine.recipe is none) {
        <p class="blend">"There are none, so every wine is kept apart."</p>
      }
    </section>
    <section class="panel stack">
      <h2>"Permit a blend"</h2>
      <BlendForm key={store.cellar.wines.size}/>
    </section>
  </div>
}

view BlendRow(id: WineId, wine: Wine, recipe: Recipe) {
  fn permit(is_permitted: Bool) { store.change(book => book.set_permitted(id, is_permitted)) }

  <div class="blend">
    <p class="recipe">
      <WineName wine={store.cellar.wines[recipe.first]}/>" + "
      <WineName wine={store.cellar.wines[recipe.second]}/>" = "
      <strong><WineName wine={wine}/></strong>
    </p>
    <label>
      <input
        type="checkbox"
        role="switch"
        aria-label="{wine.name} is permitted"
        checked={recipe.is_permitted}
        on.change={permit(checked)}
      />
      "Permitted"
    </label>
  </div>
}

view WineName(wine: Wine) {
  <span><i class="drop" style.background-color={wine.color.paint}></i>{wine.name}</span>
}

view BlendForm() {
  var first: WineId? = none
  var second: WineId? = none
  var name = ""
  var color = Color.gold

  live feedback = forms.feedback()

  fn save() -> Text? {
    (some(a), some(b)) = (@first, @second) else return "Choose two different wines."
    if name_problem(@name) is some(text) { return text }
    store.change(book => book.add_blend(@name.trim(), @color, a, b)) catch refusal {
      return explain(refusal, store.cellar)
    }

    none
  }

  <Form feedback={@feedback} save={save}>
    <div class="fields">
      <WineSelect label="First wine" chosen={edit @first}/>
      <WineSelect label="Second wine" chosen={edit @second}/>
    </div>
    <div class="fields"><WineFields name={edit @name} color={edit @color}/></div>
    <Messages feedback={@feedback}/>
    <footer><button class="primary">"Permit this blend"</button></footer>
  </Form>
}

view WineSelect(label: Str, edit chosen: WineId?) {
  <label>
    {label}
    <select value={edit @chosen}>
      <option value="">"Choose…"</option>
      for id, wine in store.cellar.wines key id { <option value="{id}">{wine.name}</option> }
    </select>
  </label>
}
