// The books for some foods, as a small table.
import fields
import extra/data_table
import ../exhibits/specimen { Specimen }
import ../rules/evening { Evening }
import ../rules/menu { Food }
import ../state/case_file

data Line { kind: Food, declared: Int, eaten: Int, home: Int }

Line is fields.Fields

fn line_for(evening: Evening, kind: Food) -> Line {
  account = evening.food_account(kind)
  Line { kind, declared: account.declared, eaten: account.eaten, home: account.carried_home }
}

fn figures(field: Str, label: Str) -> data_table.Column {
  data_table.column(field, label, sortable: false, numeric: true)
}

// An account's three columns, after one that says what each line is about.
pub fn columns_after(field: Str, label: Str) -> List<data_table.Column> {
  [
    data_table.column(field, label, sortable: false),
    figures("declared", "Declared"),
    figures("eaten", "Eaten"),
    figures("home", "Went home"),
  ]
}

pub view Tally(label: Str, foods: List<Food>) {
  live columns = columns_after("kind", "Kind")
  live lines = foods.map(kind => line_for(case_file.tonight, kind))
  live table = data_table.table(@lines, line => line.kind.name, @columns)

  <data_table.Table table={@table} label={label} cards={false} class="tally">
    view cell(line, field) {
      if field == "kind" { <Specimen kind={line.kind}/> } else { {@table.cell_text(line, field)} }
    }
  </data_table.Table>
}
