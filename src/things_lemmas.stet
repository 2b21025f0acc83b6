// Lemmas that the proofs about things need. None of them is a rule of the game.
part of things

// Each part of each thing is where that thing is.
pub proof fn Stock.things_are_in_place(self) {
  claim every part: Part {
    every thing in @things {
      if thing.includes(part) { @place_of(part) == thing.place }
    }
  } by {
    one_home(@things, part)
  }
}

// A part that's in just one thing is in the one that a search finds.
proof fn one_home(things: [Thing], part: Part) {
  require total(things, part) == 1
  claim any thing in things { thing.includes(part) }
  claim every i in 0..things.size {
    every j in 0..things.size {
      if things[i].includes(part) and things[j].includes(part) { i == j }
    }
  }

  claim every thing in things {
    if thing.includes(part) { place_among(things, part) == thing.place }
  }
}

// The cords weigh the same whether they're listed first, or weighed link by link.
proof fn weight_of_cords(links: [Link]) {
  claim links.filter_map(link => link.cord).sum(piece => piece.body.make.grams)
    == links.sum(link => if link.cord is some(cord) { cord.body.make.grams } else { 0 })

  if links.size > 0 { weight_of_cords(links[..links.size - 1]) }
}
