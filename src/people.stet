// Who stands at the anvil in each spring.
import ./canvas { Ink }
import ./life { Date }
import ./score { Player }

pub type Sex = woman | man

// Each teaches the next. Women and men take turns, so there's always one of each at the anvil.
pub table Person | title: Str | sex: Sex | clothes: Ink | hair_ink: Ink {
  maud           | "Maud"     | :woman   | :violet      | :iron
  tam            | "Tam"      | :man     | :leather     | :ember
  wren           | "Wren"     | :woman   | :mint        | :gold
  ivo            | "Ivo"      | :man     | :blued       | :brass
  nell           | "Nell"     | :woman   | :pink        | :red_hot
  hob            | "Hob"      | :man     | :moss        | :leather
  ada            | "Ada"      | :woman   | :sky         | :ember
  kit            | "Kit"      | :man     | :coral       | :gold
  bess           | "Bess"     | :woman   | :verdigris   | :brass
  odo            | "Odo"      | :man     | :brass       | :red_hot
  jill           | "Jill"     | :woman   | :blossom     | :leather
  ned            | "Ned"      | :man     | :blued       | :ember
}

// In a newcomer's spring, the old apprentice has already taken the master's place.
pub fn playing(date: Date, player: Player) -> Person {
  masters_gone = if date.chapter == :newcomer { date.life } else { date.life - 1 }
  Person.all[masters_gone + Int(player)]
}

// The master whose stool stands empty in this spring.
pub fn mourned(date: Date) -> Person? {
  if date.chapter == :newcomer { Person.all[date.life - 1] } else { none }
}
