// Draws the times of a generated test case.
import random
import ./timeline { Hours }

// Times on a coarse grid often meet exactly, and a nudge of a minute then tries each side of the
// edge.
table Grain       | step: Int | is_nudged: Bool {
  half_hours      | 30        | false
  near_half_hours | 30        | true
  near_hours      | 60        | true
  minutes         | 1         | false
}

pub type Dice { rng: random.Rng, grain: Grain }

pub fn Dice.new(seed: Int) -> Dice { Dice { rng: random.new(seed), grain: Grain.all[seed % 4] } }

pub fn Dice.below(edit self, limit: Int) -> Int { @rng.below(limit) }
pub fn Dice.one_of(edit self, choices: [Int]) -> Int { choices[@below(choices.size)] }

pub fn Dice.minutes(edit self, least: Int, most: Int) -> Int {
  step = @grain.step
  @nudge(step * (least / step + @below(most / step - least / step + 1))).clamp(least, most)
}

pub fn Dice.nudge(edit self, minutes: Int) -> Int {
  if @grain.is_nudged { minutes + @one_of([-1, 0, 0, 1]) } else { minutes }
}

pub fn Dice.hours(edit self, longest: Int) -> Hours {
  Hours { start: @minutes(0, 1439), minutes: @length(longest) }
}

pub fn Dice.length(edit self, longest: Int) -> Int {
  @minutes(if @grain is :half_hours { 30 } else { 1 }, longest)
}

pub fn Dice.travel_minutes(edit self) -> Int {
  @nudge(@one_of([0, 0, 30, 30, 60, 90, 1440])).clamp(0, 1440)
}

pub fn Dice.stay_minutes(edit self) -> Int {
  @nudge(@one_of([0, 60, 120, 120, 480, 1440])).clamp(0, 1440)
}
