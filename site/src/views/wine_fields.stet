// A wine's name and color, as a new wine and a new blend both ask for them.
import ../rules/wine { Color }
import ../store
import ../words { is_same_name }

pub fn name_problem(name: Str) -> Text? {
  if name.is_blank() { return "Give the wine a name." }
  taken = try store.cellar.wines.first_where(wine => is_same_name(wine.name, name))
  "There’s already a wine called {taken.name}. Try adding the year."
}

pub view WineFields(edit name: Text, edit color: Color) {
  <label>"Name" <input required maxlength="32" value={edit @name}/></label>
  <label>
    "Color"
    <select value={edit @color}>
      for choice in Color.all { <option value={choice.name}>{choice.label}</option> }
    </select>
  </label>
}
