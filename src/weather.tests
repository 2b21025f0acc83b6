import ./game { Game }
import ./playing { from_start, play, type_in, waits }
import ./scenes { line_to_the_gate }

test "bad weather adds one paragraph to the opening, which WEATHER repeats" {
  weather = each(Weather.gale, :rain, :frost)
  expect Game.new(weather).opening().split_text("\n\n").get(2) == play("weather", weather)
  expect not Game.new().opening().contains(play("weather"))
}

test "WEATHER takes no time, and AGAIN passes over it" {
  var game = Game.new(each(Weather.all))
  expect type_in(edit game, "wait; weather; again") == "You stand in a field."
  expect game.status().starts_with("[10:27")
}

test "HELP lists WEATHER and mentions the option" {
  expect play("help", each(Weather.all)).contains(each("WEATHER,", "--weather"))
  expect play("help").contains("\n  DIG (WITH something), PULL")
}

test "a gale blows a line back from the gate too, whole, and that takes its minute" {
  var game = Game.new(:gale)
  expect type_in(edit game, line_to_the_gate)
    == "Held out, it droops at the bootlace, so you throw it instead. The gale hands it straight back."
  expect game.status().starts_with("[10:30")
  expect type_in(edit game, "i").contains("bootlace-scarf-belt-umbrella contraption")
}

test "in a gale, a stiff pole catches and breaks as in fair weather" {
  cane =
    "extend umbrella; bend hanger; twist it round umbrella; take cane with hanger; untie hanger"
  scene = "{cane}; wedge hanger into cane; take pipe with hanger"
  expect play(scene, :gale).contains("the coat hanger goes its own way. It's lying 1.50m away.")
  expect play(scene, :gale) == play(scene)
}

test "in a gale, a tool with no hook is reported as in fair weather" {
  expect play("take hat with scarf", :gale) == play("take hat with scarf")
}

test "in a gale, nothing suggests a throw or says that there's no wind" {
  expect not play("throw spoon in the mud", :gale).contains("Throw")
  expect not play("x gate", :gale).contains("a line")
  expect play(each("x wind", "take sack", "take sack with umbrella"), :gale)
    .starts_with("The wind is all around you")
}

test "rain takes a third off knots and lashings, rounded down, and EXAMINE says so" {
  (joint, figures) = each(
    ("tie belt to umbrella", "bears 20kg pulled, and swings freely"),
    ("tie spoon to umbrella with lace", "bears 9kg pulled or 6kg bent"),
    ("tie tape to umbrella with lace", "bears 5kg pulled or 3kg bent"),
  )
  expect play(joint, :rain).contains(figures)
  expect play("{joint}; x umbrella", :rain).contains(figures)
  expect play("x belt", :rain).contains("45kg in a joint (30kg in a wet knot or lashing)")
}

test "rain leaves wedges, twists, stiffness and grip alone" {
  made = each("roll paper; wedge umbrella into paper", "twist hanger round umbrella", "loop belt")
  expect play(made, :rain) == play(made)
}

test "rain can change which joint is the weakest" {
  far_end = "extend umbrella; extend tape; tie umbrella to tape with belt; tie scarf to tape"
  haul = "{far_end}; straighten hanger; twist hanger round scarf; hook gate with umbrella"
  expect play(haul).contains("at 6kg the twist between the coat hanger and the scarf unwinds")
  expect play(haul, :rain).contains("at 4kg the knot between the scarf and the tape measure pulls")
}

test "in rain, light things sink as fast as heavy ones, and heavy ones no faster" {
  expect play("drop spoon; z; z; z", :rain).contains("the mud closes over the spoon")
  expect play("drop paper; z", :rain).contains("The newspaper stops sinking.")
  expect not play("drop tin", :rain).contains("stops sinking")
  expect play("drop tin; z", :rain).contains("The cake tin stops sinking.")
}

test "in rain the hole refills until none is left, but not while you look or are refused" {
  expect from_start("dig; look; weather; dig with belt; frob", :rain).game
    .status()
    .ends_with("by 48kg]")
  expect from_start("dig; z", :rain).game.status().ends_with("by 49kg]")
  expect from_start("dig; z; z; z; z", :rain).game.status().ends_with("by 50kg]")
  expect from_start("dig; z", each(Weather.fair, :gale)).game.status().ends_with("by 48kg]")
}

test "the hole refills after a failed dig" {
  scene = "twist hanger round umbrella; tie spoon to umbrella with lace; reverse it; dig with tin"
  expect play("{scene}; dig with spoon", :rain).contains("unwinds")
  expect from_start("{scene}; dig with spoon", :rain).game.status().ends_with("by 46kg]")
}

test "in a frost the mud holds with 70kg, and any way of digging is refused" {
  line = each("dig", "dig with tin", "dig with belt", "dig with hat", "use spoon on mud")
  expect play(line, :frost) == "The mud is frozen hard. There'll be no digging today."
  expect from_start(line, :frost).game.status() == "[10:25, and the mud is winning by 60kg]"
}

test "in a frost, nothing suggests digging" {
  line = each("help", "x mud", "x boot", "x tin", "get out of the mud", "put tin under boot")
  word = each("dig", "scoop")
  expect not play(line, :frost).lower_ascii().contains(word)
}

// This reaches the gate, and has knots that bear 6kg.
const weak_line =
  "extend umbrella; extend tape; tie belt to umbrella; tie tape to belt; tie scarf to tape"

test "in a frost a hook slips off the gate or the tow bar at 10kg, unless a joint is weaker" {
  slip = "It needs a pull of 60kg, and at 10kg the umbrella loses its grip"
  expect play(line_to_the_gate, :frost).contains(slip)
  expect play("extend umbrella; tie it to belt; {waits(22)}; hook tractor with umbrella", :frost)
    .contains(slip)
  expect play("{weak_line}; hook gate with umbrella", :frost)
    .contains("at 6kg the knot between the scarf and the tape measure pulls through")
  expect play("x gate", :frost).contains("glazed")
}

test "a frost doesn't glaze what's fetched" {
  line = "extend umbrella; z; z; take twine with umbrella; tie umbrella to twine"
  expect play("{line}; take plank with umbrella", :frost).contains("the plank is yours")
}

test "in a frost, what's dropped stays put, and is a foothold only once it's stood on" {
  scene = "drop spoon; drop tin; {waits(30)}"
  expect play("{scene}; look", :frost)
    .ends_with("Beside your boot you have the spoon and the cake tin.")
  expect from_start(scene, :frost).game.status().ends_with("by 60kg]")
  expect from_start("{scene}; stand on tin", :frost).game.status().ends_with("by 48kg]")
  expect play("{scene}; stand on spoon", :frost).starts_with("Your foot would only skid")
  expect play("{scene}; take spoon", :frost).starts_with("You pick up the spoon.")
}

test "in a frost, what falls beside your boot when a lashing bursts stays put" {
  scene =
    "stand on paper; extend umbrella; tie tin to umbrella with lace; reverse it; lever with tin"
  expect play(scene, :frost)
    .ends_with("It's on the frost beside your boot. The bootlace drops on the frost.")
  expect play("{scene}; {waits(30)}; take lace", :frost).starts_with("You pick up the bootlace.")
}

test "in a frost, neither a foothold nor a lever gets muddy" {
  scene = "stand on tin; lever with spoon; take tin"
  expect not play("{scene}; i", :frost).contains("muddy")
  expect play("{scene}; give up", :frost)
    .contains("The cake is perfect. The baby gets a silver spoon.")
}

test "in a frost, you don't get muddy when you fall" {
  fall = "{weak_line}; hook gate with umbrella"
  expect play(fall, :frost).contains("You sit down, suddenly and hard.")
  expect play("{fall}; x me", :frost) == play("x me")
  expect play("{fall}; give up", :frost).contains("your suit is spotless")
}
