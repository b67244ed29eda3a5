// The twelve families of Quince Street, and the habits by which their kitchens can be known.
import ./menu { Course, Food, Recipe }

pub table Family | surname: Str | cook: Str | recipe: Recipe | dates: Food | garnish: Food
    | bread: Food {
  haddad  | "Haddad"  | "Teta Samira"    | :maqluba   | :medjool | :mint   | :flatbread
  yilmaz  | "Yılmaz"  | "Nermin Teyze"   | :sarma     | :medjool | :mint   | :sesame_ring
  brennan | "Brennan" | "Mrs Brennan"    | :colcannon | :medjool | :mint   | :long_loaf
  qureshi | "Qureshi" | "Auntie Nasreen" | :biryani   | :medjool | :chilli | :flatbread
  santoso | "Santoso" | "Ibu Ratna"      | :satay     | :medjool | :chilli | :sesame_ring
  adeyemi | "Adeyemi" | "Alhaja Bisi"    | :jollof    | :medjool | :chilli | :long_loaf
  benali  | "Benali"  | "Lalla Zohra"    | :tagine    | :sukkari | :mint   | :flatbread
  begic   | "Begić"   | "Nana Emina"     | :burek     | :sukkari | :mint   | :sesame_ring
  karimi  | "Karimi"  | "Khaleh Parvin"  | :ash       | :sukkari | :mint   | :long_loaf
  warsame | "Warsame" | "Ayeeyo Hodan"   | :sambuus   | :sukkari | :chilli | :flatbread
  rahman  | "Rahman"  | "Nanu Rokeya"    | :khichuri  | :sukkari | :chilli | :sesame_ring
  osman   | "Osman"   | "Haboba Amna"    | :ful       | :sukkari | :chilli | :long_loaf
}

// A family only ever serves one kind of food in each course, whether it declares it or not.
pub fn Family.food(self, course: Course) -> Food {
  claim result.course == course

  match course {
    :dates => @dates
    :cooked => @garnish
    :bread => @bread
  }
}

// No two kitchens have the same three habits, which is what makes the mystery fair.
pub proof fn habits_differ(a: Family, b: Family) {
  claim a == b or a.dates != b.dates or a.garnish != b.garnish or a.bread != b.bread
}
