// Whatever passes by. Each keeps to a timetable, and comes round again, so a miss isn't final.
import ./body { Cm, Kg }
import ./parts { Part }

// `tug` is how hard it hangs on to its cargo. Times are in minutes since the player got stuck.
pub table Passer | words: Str                      | cargo: Part? | distance: Cm | tug: Kg | first: Int | period: Int {
  ewe            | "ewe sheep fleece"              | :twine       | 165          | 2       | 3          | 15
  wind           | "wind gust breeze"              | :sack        | 220          | 1       | 8          | 15
  spaniel        | "spaniel dog"                   | :stick       | 190          | 4       | 13         | 15
  tractor        | "tractor trailer towbar farmer" | none         | 250          | 0       | 24         | 20
}

pub const stay = 5

// Whoever has a part at the start of the game, if anyone does.
pub fn bringer_of(part: Part) -> Passer? { Passer.all.first_where(passer => passer.cargo == part) }

// How many minutes ago its latest visit began, or none before the first.
pub fn Passer.since_arrival(self, elapsed: Int) -> Int? {
  if elapsed < @first { none } else { (elapsed - @first) % @period }
}

pub fn Passer.is_present(self, elapsed: Int) -> Bool {
  @since_arrival(elapsed) is some(minutes) and minutes < stay
}

pub table Passer.arrival(self) -> Str {
  :ewe     => "A ewe wanders up to look at you. A long hank of orange twine trails from her fleece."
  :wind    => "The wind bowls an empty feed sack across the field, and pins it to a thistle."
  :spaniel => "A spaniel arrives with a stout stick, which he would like you to want."
  :tractor => "A tractor grinds along the headland at a walking pace. The farmer is wearing ear defenders and looking the other way. There's a tow bar on the back."
}

pub table Passer.restlessness(self) -> Str {
  :ewe     => "The ewe is losing interest."
  :wind    => "The feed sack is working loose from its thistle."
  :spaniel => "Somebody a long way off is whistling for the spaniel."
  :tractor => "The tractor has almost gone by."
}

pub table Passer.departure(self) -> Str {
  :ewe     => "The ewe takes her twine off on another slow lap of the field."
  :wind    => "The feed sack cartwheels away. The wind goes in circles here."
  :spaniel => "The spaniel races off with his stick, though probably not for good."
  :tractor => "The tractor turns away up the field. It will be back for the next row."
}

// What it does on losing its cargo, if it has one.
pub table Passer.farewell(self) -> Str? {
  :ewe     => "The ewe, visibly tidier, leaves without a word of thanks."
  :wind    => "The wind goes to look for something else."
  :spaniel => "The spaniel waits for you to throw it, understands that you won't, and goes home."
  :tractor => none
}
