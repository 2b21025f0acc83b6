// The state of the field and of the person stuck in it.
import ./body { Cm }
import ./parts { Part }
import ./things { Place, Stock }

// Minutes since midnight.
pub type Minute = Int

pub const arm_reach: Cm = 80
pub const start_time: Minute = 10 * 60 + 25

pub data World { stock: Stock, now: Minute = start_time }

pub table starting_place(part: Part) -> Place {
  :umbrella or :scarf or :belt or :bootlace or :hanger => :carried
  :tape or :newspaper or :spoon or :tin => :carried
  :hat                                  => :lying(160)
  :cane                                 => :lying(210)
  :pipe                                 => :lying(290)
  :plank                                => :lying(330)
  :twine                                => :lying(165)
  :sack                                 => :lying(220)
  :stick                                => :lying(190)
}

pub fn World.new() -> World {
  World { stock: Stock.new(part => part.body(), starting_place) }
}
