// Accounts for every liter: in total, by wine, and line by line.
import fields { Fields }
import time { Date }
import extra/data_table { DataTable, Table, column }
import ../dialogs
import ../rules/balance { Balance, balances }
import ../rules/book { Entry }
import ../store
import ../words { in_liters }

pub view Ledger() {
  live rows = balances(store.cellar)
  live columns = [
    column("wine", "Wine"),
    column("harvested", "Harvested", numeric: true),
    column("blended", "Blended in or out", numeric: true),
    column("in_vessels", "In vessels", numeric: true),
    column("bottled", "Bottled", numeric: true),
    column("sediment", "Sediment", numeric: true),
    column("lost", "Lost", numeric: true),
  ]
  live table = data_table.table(@rows, row => "{row.id}", @columns)

  <div class="stack">
    <section class="panel stack accounts">
      <Totals rows={@rows}/>
      <Table table={@table} label="Liters of each wine" empty="No wine has come in yet."/>
      if @table.page_count > 1 { <data_table.Footer table={@table}/> }
    </section>
    <Journal/>
  </div>
}

data Part { key label: Text, liters: Int, paint: Literal }

view Totals(rows: List<Balance>) {
  live parts = [
    Part { label: "In vessels", liters: rows.sum(row => row.in_vessels), paint: "#a52e50" },
    Part { label: "Bottled", liters: rows.sum(row => row.bottled), paint: "#4f8a62" },
    Part { label: "Sediment", liters: rows.sum(row => row.sediment), paint: "#b9975b" },
    Part { label: "Recorded loss", liters: rows.sum(row => row.lost), paint: "#5f86a3" },
  ]

  <h2>"{in_liters(rows.sum(row => row.harvested))} harvested, and where it is now"</h2>
  <div class="bar" aria-hidden="true">
    for part in @parts {
      <i style.flex-grow={part.liters} style.background-color={part.paint}></i>
    }
  </div>
  <dl class="parts">
    for part in @parts {
      <div style.border-color={part.paint}>
        <dt>{part.label}</dt><dd>{in_liters(part.liters)}</dd>
      </div>
    }
  </dl>
}

data Line { number: Int, day: Date, work: Text, wine: Text, detail: Text, liters: Int? }
Line is Fields

fn line_for(index: Int, entry: Entry) -> Line {
  Entry { day, work, wine, detail, liters } = entry
  Line { number: index + 1, day, work: work.label, wine, detail, liters }
}

view Journal() {
  live lines =
    List.filled_by(store.book.journal.size, i => line_for(i, store.book.journal[i])).reversed()
  live columns = [
    column("work", "Work", filter: true),
    column("day", "Date"),
    column("wine", "Wine", filter: true),
    column("detail", "Details", sortable: false),
    column("liters", "Liters", numeric: true),
    data_table.actions_column("Corrections", width: 104),
  ]
  live table = data_table.table(@lines, line => "{line.number}", @columns)

  <section class="panel stack journal">
    <h2>"Journal"</h2>
    <DataTable table={@table} label="Journal" empty="Work is written here as you record it.">
      view cell(line, field) {
        if field == "actions" {
          <CorrectButton line={line.number - 1}/>
        } else {
          "{@table.cell_text(line, field)}"
        }
      }
    </DataTable>
  </section>
}

view CorrectButton(line: Size) {
  if store.book.losses.get(line) is some(loss) and loss.standing() > 0 {
    <button class="small" on.click={dialogs.open(:correction(line))}>"Correct"</button>
  }
}
