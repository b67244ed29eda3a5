// What there is to eat, and the units in which the Inquiry counts it.

pub table Course | one: Str  | many: Str {
  dates          | "date"    | "dates"
  cooked         | "helping" | "helpings"
  bread          | "loaf"    | "loaves"
}

// The books have a line for each of these. Cooking is told apart by its garnish.
pub table Food | course: Course | label: Str {
  medjool      | :dates         | "Medjool"
  sukkari      | :dates         | "Sukkari"
  mint         | :cooked        | "Mint"
  chilli       | :cooked        | "Chilli"
  flatbread    | :bread         | "Flatbread"
  sesame_ring  | :bread         | "Sesame ring"
  long_loaf    | :bread         | "Long loaf"
}

pub table Recipe | label: Str {
  date_plate     | "plate of dates"
  bread_basket   | "basket of bread"
  maqluba        | "maqluba"
  khichuri       | "khichuri"
  sarma          | "sarma"
  sambuus        | "sambuus"
  tagine         | "tagine"
  biryani        | "biryani"
  jollof         | "jollof rice"
  satay          | "satay"
  burek          | "burek"
  ash            | "ash reshteh"
  ful            | "ful medames"
  colcannon      | "colcannon"
  pot            | "pot"
}

pub fn Course.foods(self) -> List<Food> { Food.all.filter(food => food.course == self) }

// Writes an amount with its unit, as in "1,204 dates".
pub fn Course.counted(self, amount: Int) -> Text {
  "{amount.with_commas()} {if amount == 1 { @one } else { @many }}"
}

expect Course.bread.counted(1) == "1 loaf"
expect Course.dates.counted(1204) == "1,204 dates"
