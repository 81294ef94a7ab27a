// Chooses each rider's next colour and next stroke, by trying a few and keeping the best.
import shading { Vec2, noise, vec2 }
import ../dice { Dice }
import ../rules/ground { Pigment }
import ../still_life/study { Study, Subject, cell_at, cell_count }
import ../village
import ./easel { Easel, Stroke }
import ./hand { Hand }
import ./sketch { Sketch }
import ./strokes
import ./timetable

// A stroke that gains less than this isn't worth braking for.
const least_gain: F32 = 0.03

// `haunts` has, for each pigment, a sample of the cells that it suits. `territories` has the same
// for each hand, with more of the cells that the hand likes best.
pub type Painting {
  pub easel: Easel,
  pub sketch: Sketch,
  pub cones: List<Vec2> = [],
  haunts: List<List<Int>>,
  territories: List<List<Int>>,
}

table liking(hand: Hand, subject: Subject) -> Int {
  :friend              | :cloth             => 6
  :friend              | :backdrop          => 1
  :friend              | _                  => 0
  :demon               | :sauce             => 12
  :demon               | :backdrop          => 2
  :parker              | :pea               => 40
  :parker              | :mash              => 1
  :parker              | _                  => 0
  :dabber or :surveyor | :pea               => 1
  _                    | :pea               => 0
  :dabber              | :glint             => 30
  :surveyor            | :glint             => 4
  _                    | :glint             => 0
  :dancer              | :mash              => 12
  :dabber or :surveyor | :backdrop          => 0
  _                    | :food or :crockery => 2
  _                    | _                  => 1
}

pub fn Painting.new(take study: Study) -> Painting {
  sketch = Sketch(study)
  easel = Easel(study, begins_at)
  var haunts = List.filled(Pigment.all.size, List<Int>())
  var territories = List.filled(Hand.all.size, List<Int>())
  for cell in 0..cell_count by 7 {
    for pigment in easel.pigments_for(cell) { haunts[Int(pigment)].push(cell) }
    for hand in Hand.all {
      territories[Int(hand)].grow_by(liking(hand, easel.study.cells[cell].subject), cell)
    }
  }

  Painting { easel, sketch, haunts, territories }
}

// Colour spreads outward from the plate, so that the unfinished picture is a vignette.
fn begins_at(at: Vec2) -> F32 {
  distance = ((at - vec2(70, 52)) / vec2(100, 66)).length() + noise(at * 0.12) * 0.12
  shading.mix(
    timetable.first_colour,
    timetable.last_colour,
    shading.saturate(distance * 1.25 - 0.35),
  )
}

// The colour that this hand could do most with, allowing for the journey to fetch it.
pub fn Painting.choose_pigment(self, hand: Hand, from: Vec2, edit dice: Dice) -> Pigment? {
  var best: Pigment? = none, best_worth: F32 = 0
  for _ in 0..24 {
    cell = dice.pick(@territories[Int(hand)])
    (start, pigment) = (study.middle_of(cell), dice.pick(@easel.pigments_for(cell)))
    stroke = @try_stroke(start, hand, pigment, edit dice) else continue
    worth = stroke.gain / (120 + (village.bed_pose(pigment).at - from).length())
    if worth > best_worth { (best, best_worth) = (pigment, worth) }
  }

  best
}

// Looks both nearby and wherever else the colour belongs, and reserves the stroke that it returns.
pub fn Painting.choose_stroke(
  edit self,
  hand: Hand,
  pigment: Pigment,
  from: Vec2,
  edit dice: Dice,
) -> Stroke? {
  var best: Stroke? = none, best_worth: F32 = 0
  for attempt in 0..45 {
    start = @place_to_try(attempt, hand, pigment, from, edit dice) else continue
    stroke = @try_stroke(start, hand, pigment, edit dice) else continue
    worth = stroke.gain / (0.8 + (start - from).length() / hand.speed)
    if worth > best_worth { (best, best_worth) = (stroke, worth) }
  }

  chosen = try best
  @easel.reserve(chosen.path, 2 + (chosen.path[0] - from).length() / hand.speed)
  chosen
}

fn Painting.place_to_try(
  self,
  attempt: Int,
  hand: Hand,
  pigment: Pigment,
  from: Vec2,
  edit dice: Dice,
) -> Vec2? {
  if attempt % 3 == 0 { return from + dice.within(10) }
  cells = if attempt % 3 == 1 { @haunts[Int(pigment)][..] } else { @territories[Int(hand)][..] }
  if cells.is_empty() { none } else { study.middle_of(dice.pick(cells)) + dice.within(0.6) }
}

fn Painting.try_stroke(
  self,
  start: Vec2,
  hand: Hand,
  pigment: Pigment,
  edit dice: Dice,
) -> Stroke? {
  cell = try cell_at(start)
  fondness = liking(hand, @easel.study.cells[cell].subject)
  if fondness == 0 or not @easel.suits(pigment, cell) { return none }

  var path = strokes.path_from(start, hand, @easel.study, edit dice)
  path.bend_round(@cones)
  stroke = try @easel.judge(path.points, path.shortest, strokes.lanes(hand), pigment)
  if stroke.gain < least_gain {
    none
  } else {
    Stroke { ..stroke, gain: stroke.gain * F32(fondness) }
  }
}
