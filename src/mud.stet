// How things sink, and how hard the mud holds a boot.
import ./body { Kg }
import ./things { Place }
import ./weather { Weather }

const soft_hold: Kg = 60
const frozen_hold: Kg = 70
const unaided_push: Kg = 10
pub const max_dug: Kg = 15

// How much of the mud's hold has been dug away.
pub type Dug = Int where 0 <= it <= max_dug

const heavy_grams = 1000
const foothold_depth = 4
pub const warning_depth = 6
const lost_depth = 8

// Where a thing is after one more minute in the mud. A broad one stops sinking and will take
// weight.
pub fn sink(depth: Size, grams: Int, footing: Kg, weather: Weather) -> Place {
  // It sinks by 1 a minute, or by 2 if it weighs a kilo or it's raining. A broad thing beds in when
  // it's 4 down, so only a narrow one is ever lost, at 8.
  claim result
    == if footing > 0 and depth + sinking_rate(grams, weather) >= 4 {
      :foothold
    } else if depth + sinking_rate(grams, weather) >= 8 {
      :swallowed
    } else {
      :sinking(depth + sinking_rate(grams, weather))
    }

  deeper = depth + if grams >= heavy_grams or weather is :rain { 2 } else { 1 }
  if footing > 0 and deeper >= foothold_depth { return :foothold }
  if deeper >= lost_depth { :swallowed } else { :sinking(deeper) }
}

spec fn sinking_rate(grams: Int, weather: Weather) -> Int {
  if grams < 1000 and weather is not :rain { 1 } else { 2 }
}

// How much is still dug after a minute in which digging gained nothing.
pub fn refill(dug: Dug, weather: Weather) -> Dug {
  if weather is :rain and dug > 0 { dug - 1 } else { dug }
}

// How much more it would take to free the boot than the other leg can give.
pub fn shortfall(dug: Kg, footing: Kg, weather: Weather) -> Kg {
  hold = if weather is :frost { frozen_hold } else { soft_hold }
  max(hold - dug - unaided_push - footing, 0)
}
