// Random choices that a seed repeats.
import math { tau }
import random
import shading { Vec2, direction, sqrt }

pub type Dice { rng: random.Rng }

pub fn Dice.new(seed: Int) -> Dice { Dice { rng: random.new(seed) } }

pub fn Dice.between(edit self, low: F32, high: F32) -> F32 {
  low + (high - low) * F32(@rng.float())
}

pub fn Dice.chance(edit self, probability: F32) -> Bool { @between(0, 1) < probability }

pub fn Dice.pick<T: Copy>(edit self, choices: [T]) -> T { choices[@rng.below(choices.size)] }

pub fn Dice.direction(edit self) -> Vec2 { direction(@between(0, tau)) }

// Any point in the circle of this radius around the origin.
pub fn Dice.within(edit self, radius: F32) -> Vec2 {
  distance = radius * sqrt(@between(0, 1))
  @direction() * distance
}
