// How things sink, and how hard the mud holds a boot.
import ./body { Kg }
import ./things { Place }

const hold: Kg = 60
const unaided_push: Kg = 10
pub const max_dug: Kg = 15

const heavy_grams = 1000
const foothold_depth = 4
pub const warning_depth = 6
const lost_depth = 8

// Where a thing is after one more minute in the mud. A broad one stops sinking and will take
// weight.
pub fn sink(depth: Size, grams: Int, footing: Kg) -> Place {
  // Only something broad becomes a foothold, and nothing broad is lost.
  claim if result is :foothold { footing > 0 }
  claim if result is :swallowed { footing <= 0 }

  // It sinks slowly but surely: by 1 or 2 a minute, and it isn't lost until it's been 6 down.
  claim result is :foothold | :swallowed | :sinking(_)
  claim if result is :sinking(deeper) { depth < deeper <= depth + 2 and deeper < 8 }
  claim if result is :swallowed { depth >= 6 }

  // Something of a kilo or more goes twice as fast, and a broad thing beds in when it's 4 down.
  claim result
    == if footing > 0 and depth + sinking_rate(grams) >= 4 {
      :foothold
    } else if depth + sinking_rate(grams) >= 8 {
      :swallowed
    } else {
      :sinking(depth + sinking_rate(grams))
    }

  deeper = depth + if grams >= heavy_grams { 2 } else { 1 }
  if footing > 0 and deeper >= foothold_depth { return :foothold }
  if deeper >= lost_depth { :swallowed } else { :sinking(deeper) }
}

spec fn sinking_rate(grams: Int) -> Int {
  if grams < 1000 { 1 } else { 2 }
}

// How much more it would take to free the boot than the other leg can give.
pub fn shortfall(dug: Kg, footing: Kg) -> Kg { max(hold - dug - unaided_push - footing, 0) }
