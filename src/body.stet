// The physical properties of one object, and how reshaping it changes them. A Body has no name, so
// no rule that's written in terms of it can favor one object over an equally suitable one.

pub type Cm = Int
pub type Kg = Int

// How an object lets itself be reshaped.
pub type Temper = fixed | cord | pliable | sheet | telescopic

pub type Shape = as_made | hooked | looped | straightened | rolled | extended

// What the player can try to do to an object's shape.
pub type Reshaping = bend | straighten | roll | extend | collapse

// An object's properties as it was made.
pub data Make {
  temper: Temper = :fixed,
  length: Cm,
  spare_length: Cm = 0,  // What it gains when it's straightened, extended or rolled up.
  stiffness: Kg = 0,     // The sideways load at which it bows.
  strength: Kg,          // The most that a joint made on it can be pulled.
  grip: Kg = 0,          // The pull at which it slips off what it has caught.
  grams: Int,
  girth: Int = 0,   // How wide a socket its end needs, in fingers. With 0, it fits none.
  bore: Int = 0,    // How wide a socket it is, in fingers.
  scoop: Kg = 0,    // How much of the mud's hold a minute's digging with it removes.
  footing: Kg = 0,  // How much it adds to a push once it's a foothold.
}

pub data Body { make: Make, shape: Shape = :as_made }

const hook_length = 5
const loop_length = 20
const rolled_stiffness = 5
const rolled_bore = 2

pub fn Body.length(self) -> Cm {
  match @shape {
    :as_made => @make.length
    :straightened | :extended | :rolled => @make.length + @make.spare_length
    :hooked => @make.length + @make.spare_length - hook_length
    :looped => @make.length - loop_length
  }
}

pub fn Body.stiffness(self) -> Kg {
  if @shape is :rolled { rolled_stiffness } else { @make.stiffness }
}

pub fn Body.grip(self) -> Kg {
  match @shape {
    :as_made | :extended => @make.grip
    :hooked | :looped => @make.strength * 2 / 3
    :straightened | :rolled => 0
  }
}

pub fn Body.girth(self) -> Int {
  if @shape is :rolled { rolled_bore + 1 } else { @make.girth }
}

pub fn Body.bore(self) -> Int {
  if @shape is :rolled { rolled_bore } else { @make.bore }
}

pub fn Body.scoop(self) -> Kg {
  if @shape is :hooked { 0 } else { @make.scoop }
}

pub fn Body.footing(self) -> Kg {
  if @shape is :rolled { 0 } else { @make.footing }
}

pub fn Body.is_cord(self) -> Bool { @make.temper is :cord }

// Returns the shape that a reshaping leads to, or none if the material won't do that.
pub table shape_after(temper: Temper, reshaping: Reshaping) -> Shape? {
  :pliable    | :bend                  => :hooked
  :pliable    | :straighten or :extend => :straightened
  :cord       | :bend                  => :looped
  :cord       | :straighten or :extend => :as_made
  :sheet      | :bend or :roll         => :rolled
  :sheet      | :straighten or :extend => :as_made
  :telescopic | :straighten or :extend => :extended
  :telescopic | :collapse or :roll     => :as_made
  _           | _                      => none
}
