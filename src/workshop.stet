// Building tools: changing an object's shape, and fastening objects together.
import ./body { Reshaping, shape_after }
import ./events { Event, Refusal }
import ./parts { Part }
import ./world { World }

pub fn reshape(edit world: World, part: Part, reshaping: Reshaping) -> Event {
  _ = world.carried(part)
  body = world.stock.piece(part).body
  shape = shape_after(body.make.temper, reshaping) else fail Refusal.keeps_shape(part, reshaping)
  if shape == body.shape { fail Refusal.already_shaped(part) }

  world.stock.reshape(part, shape)
  :reshaped(world.stock.piece(part), world.stock.thing(part))
}
