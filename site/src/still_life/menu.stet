// Today's special, which a seed chooses, and its portrait.
import shading { Vec2, vec2 }
import ../dice { Dice }
import ./bangers
import ./chicken
import ./drinks
import ./meatloaf
import ./puddings
import ./setting { Cloth, Plate }
import ./sides
import ./study { Study }
import ./trout

pub table Main | title: Str                          | hex: u32 {
  meatloaf     | "Dot's Sunday Meatloaf"             | 0x94401f
  trout        | "The Colonel's Trout, with Lemon"   | 0x8f9a88
  chicken      | "Somebody's Birthday Roast Chicken" | 0xc9803a
  bangers      | "Bingo Night Bangers"               | 0x7a3818
}

table Pudding | title: Str {
  sundae      | "a three-scoop sundae"
  jelly       | "a nervous jelly"
  fairy_cake  | "one last fairy cake"
}

table Drink | title: Str {
  claret    | "a medicinal claret"
  coffee    | "bottomless decaf"
  stout     | "a stout for the iron"
}

pub type Menu { pub readonly main: Main, pudding: Pudding, drink: Drink, seed: Int }

// The courses go in turn at different rates, so that tomorrow's are never the same as today's, and
// it takes 36 days for a menu to come round again.
pub fn Menu.new(seed: Int) -> Menu {
  Menu {
    main: in_turn(Main.all, seed),
    pudding: in_turn(Pudding.all, seed),
    drink: in_turn(Drink.all, seed - seed.floor_div(3) * 2),
    seed,
  }
}

fn in_turn<T: Copy>(choices: [T], turn: Int) -> T { choices[turn.floor_mod(choices.size)] }

pub fn Menu.trimmings(self) -> Text {
  "with buttered mash and peas, {@drink.title}, and {@pudding.title}"
}

pub fn Menu.file_name(self) -> Text {
  words = @main.title.lower_ascii().replace("'", "").replace(",", "")
  "{words.replace(" ", "-")}-{@seed}.png"
}

expect Menu(1).file_name() == "the-colonels-trout-with-lemon-1.png"
expect Menu(40).file_name() == "dots-sunday-meatloaf-40.png"

pub fn Menu.study(self) -> Study {
  var dice = Dice(~@seed)
  cloth = in_turn(Cloth.all, @seed - @seed.floor_div(5))
  var study = setting.laid_table(cloth, dice.between(0, 50))
  (left, right) = (vec2(19, 50), vec2(126, 50))
  (drink_base, pudding_base) = if dice.chance(0.5) { (left, right) } else { (right, left) }
  @add_drink(edit study, drink_base)
  @add_pudding(edit study, pudding_base)
  setting.add_plate(edit study, dice.pick(Plate.all))
  sides.add_mash(edit study, edit dice)
  match @main {
    :meatloaf => meatloaf.serve(edit study, edit dice)
    :trout => trout.serve(edit study, edit dice)
    :chicken => chicken.serve(edit study, edit dice)
    :bangers => bangers.serve(edit study, edit dice)
  }

  sides.add_peas(edit study, edit dice)
  @add_extra(edit study, edit dice, vec2(17, 74))
  setting.add_knife(edit study)
  study
}

fn Menu.add_extra(self, edit study: Study, edit dice: Dice, at: Vec2) {
  if @main == :trout or dice.chance(0.3) {
    sides.add_lemon(edit study, at)
  } else if dice.chance(0.5) {
    sides.add_grapes(edit study, edit dice, at)
  } else {
    sides.add_roll(edit study, at)
  }
}

fn Menu.add_drink(self, edit study: Study, base: Vec2) {
  study.shade(base + vec2(6, 0.5), 15, 4, depth: 0.6)
  match @drink {
    :claret => drinks.add_claret(edit study, base)
    :coffee => drinks.add_coffee_pot(edit study, base)
    :stout => drinks.add_stout(edit study, base)
  }
}

fn Menu.add_pudding(self, edit study: Study, base: Vec2) {
  study.shade(base + vec2(6, 0.5), 15, 4, depth: 0.6)
  top = match @pudding {
    :sundae => puddings.add_sundae(edit study, base)
    :jelly => puddings.add_jelly(edit study, base)
    :fairy_cake => puddings.add_fairy_cake(edit study, base)
  }

  puddings.add_cherry(edit study, top)
}

test "every dinner has peas, mash, a sauce and a red cherry that doesn't shine yet" {
  dinner = Menu(each(0..8)).study()
  expect dinner.peas.size > 20
  for subject in study.Subject.all {
    expect dinner.cells.count(cell => cell.subject == subject) > 200
  }

  study.each_cell_near(dinner.cherry, vec2(1.5, 1.5), cell => {
    expect dinner.cells[cell].color.r > 3 * dinner.cells[cell].color.g
  })
}

expect Set.of(List.filled_by(36, seed => (Menu(seed).main, Menu(seed).trimmings()))).size == 36
