import ./scenes { everything_in_hand }

const lashing = Joint { fastening: :lashing, max_pull: 1, max_bend: 1 }

fn chain(stock: Stock, part: Part) -> List<Part> {
  stock.thing(part).pieces.map(piece => piece.part)
}

// A cane, an umbrella and a hanger, lashed with the belt and the bootlace.
fn with_pole() -> Stock {
  var stock = everything_in_hand()
  stock.join(:cane, :umbrella, lashing, :belt)
  stock.join(:cane, :hanger, lashing, :bootlace)
  stock
}

test "joined things become one, along with their lashings" {
  stock = with_pole()
  expect chain(stock, each(Part.cane, Part.hanger, Part.belt)) == [:cane, :umbrella, :hanger]
  expect stock.things.size == Part.all.size - 4
}

test "reversing a contraption keeps each lashing between the same pieces" {
  var stock = with_pole()
  stock.reverse(:umbrella)
  expect chain(stock, :cane) == [:hanger, :umbrella, :cane]
  expect stock.thing(:cane).links.filter_map(link => link.cord?.part) == [:bootlace, :belt]
}

test "a split sends each side and the lashing to its own place" {
  var stock = with_pole()
  stock.split(:cane, 0, :lying(200), :lying(100))
  expect (chain(stock, :cane), stock.thing(:cane).place) == ([:cane], :carried)
  expect chain(stock, :bootlace) == [:umbrella, :hanger]
  expect stock.thing(:bootlace).place == :lying(200)
  expect (chain(stock, :belt), stock.thing(:belt).place) == ([:belt], :lying(100))
}

test "a contraption moves as one, and a piece is reshaped where it is" {
  var stock = with_pole()
  stock.reshape(:hanger, :hooked)
  stock.move(:belt, :lying(90))
  expect stock.thing(:hanger).place == :lying(90)
  expect stock.thing(:cane).tip().body.shape == :hooked
}
