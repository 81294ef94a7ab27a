// Today's special, which a seed chooses, and its portrait.
import shading { Vec2, vec2 }
import ../dice { Dice }
import ./drinks
import ./mains
import ./puddings
import ./setting { Cloth, Plate }
import ./sides
import ./study { Study }

pub table Main | title: Str              | hex: u32 {
  meatloaf     | "Dot's Sunday Meatloaf" | 0x94401f
}

table Pudding | title: Str {
  sundae      | "a three-scoop sundae"
}

table Drink | title: Str {
  claret    | "a medicinal claret"
}

pub type Menu { pub readonly main: Main, pudding: Pudding, drink: Drink, seed: Int }

// The main courses go in turn, so that tomorrow's is never the same as today's.
pub fn Menu.new(seed: Int) -> Menu {
  var dice = Dice(seed)
  main = Main.all[seed.floor_mod(Main.all.size)]
  Menu { main, pudding: dice.pick(Pudding.all), drink: dice.pick(Drink.all), seed }
}

pub fn Menu.trimmings(self) -> Text {
  "with buttered mash and peas, {@drink.title}, and {@pudding.title}"
}

pub fn Menu.study(self) -> Study {
  var dice = Dice(~@seed)
  cloth = dice.pick(Cloth.all)
  var study = setting.laid_table(cloth, dice.between(0, 50))
  (left, right) = (vec2(19, 50), vec2(126, 50))
  (drink_base, pudding_base) = if dice.chance(0.5) { (left, right) } else { (right, left) }
  @add_drink(edit study, drink_base)
  @add_pudding(edit study, pudding_base)
  setting.add_plate(edit study, dice.pick(Plate.all))
  sides.add_mash(edit study, edit dice)
  match @main {
    :meatloaf => mains.add_meatloaf(edit study, edit dice)
  }

  sides.add_peas(edit study, edit dice)
  sides.add_lemon(edit study, vec2(17, 73))
  setting.add_knife(edit study)
  study
}

fn Menu.add_drink(self, edit study: Study, base: Vec2) {
  study.shade(base + vec2(6, 0.5), 15, 4, depth: 0.6)
  match @drink {
    :claret => drinks.add_claret(edit study, base)
  }
}

fn Menu.add_pudding(self, edit study: Study, base: Vec2) {
  study.shade(base + vec2(6, 0.5), 15, 4, depth: 0.6)
  top = match @pudding {
    :sundae => puddings.add_sundae(edit study, base)
  }

  puddings.add_cherry(edit study, top)
}

test "every dinner has peas, mash, a sauce and a red cherry that doesn't shine yet" {
  dinner = Menu(each(0..8)).study()
  expect dinner.peas.size > 20
  for subject in study.Subject.all {
    expect dinner.cells.count(cell => cell.subject == subject) > 200
  }

  study.each_cell_near(dinner.cherry, vec2(1.5, 1.5), cell => {
    expect dinner.cells[cell].color.r > 3 * dinner.cells[cell].color.g
  })
}
