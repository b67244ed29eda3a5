// A list of every dish, for finding one that's out of sight, or without a pointer.
import fields
import extra/data_table
import ../rules/clock { time_text }
import ../rules/evening { Evening }
import ../state/case_file
import ./picker { Picker, picking }
import ./wording { dish_title }

data Entry {
  index: Size,
  title: Text,
  kind: Text,
  arrived: Text,
  amount: Int,
  eaten: Int,
  home: Int,
}

Entry is fields.Fields

fn entries(evening: Evening) -> List<Entry> {
  List.filled_by(evening.dishes.size, index => {
    dish = evening.dishes[index]
    Entry {
      index,
      title: dish_title(evening, dish),
      kind: dish.food.label,
      arrived: time_text(dish.first_stop().minute),
      amount: dish.amount,
      eaten: dish.eaten(),
      home: dish.carried_home(),
    }
  })
}

pub view RegisterButton() {
  live list = picking(:register)

  <Picker picker={@list} label="Follow a dish" title="Register of dishes" kind="register">
    <Register on.pick={@list.pick(:journey(value))}/>
  </Picker>
}

view Register(on.pick: Size) {
  // One page holds them all.
  var query = data_table.Query { page_size: 100 }
  live columns = [
    data_table.column("title", "Dish"),
    data_table.column("kind", "Kind"),
    data_table.column("arrived", "Arrived"),
    data_table.column("amount", "Held", numeric: true),
    data_table.column("eaten", "Eaten", numeric: true),
    data_table.column("home", "Sent home", numeric: true),
  ]
  live rows = entries(case_file.tonight)
  live table =
    data_table.table(@rows, entry => "{entry.index}", @columns, @query, on.query: @query = value)

  <data_table.Table table={@table} label="Dishes">
    view cell(entry, field) {
      if field == "title" {
        <button class="link" on.click={on.pick(entry.index)}>{entry.title}</button>
      } else {
        {@table.cell_text(entry, field)}
      }
    }
  </data_table.Table>
}
