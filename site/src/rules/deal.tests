test "each round of nine has every shape once" (seed: Int) {
  rounds = Deal.nine_shapes.stones(seed).chunks(9).list()
  expect rounds.size == 3
  for round in rounds { expect round.sorted_by(shape => Int(shape)) == Shape.all }
}

test "each round of the older deal has every shape once, but for the Triplets" (seed: Int) {
  for round in Deal.eight_shapes.stones(seed).chunks(8) {
    expect round.sorted_by(shape => Int(shape)) == Shape.all.filter(shape => shape != :triplets)
  }
}

test "the seed picks the order, and each round is shuffled afresh" {
  deal = each(Deal.eight_shapes, Deal.nine_shapes)
  expect deal.stones(1) != deal.stones(2)
  rounds = deal.stones(1).chunks(shapes_in(deal).size).list()
  expect rounds[0] != rounds[1] and rounds[1] != rounds[2]
}

test "the Triplets can come at any place in the deal" {
  deals = List.filled_by(200, seed => Deal.nine_shapes.stones(seed))
  for place in 0..27 { expect deals.any(stones => stones[place] == :triplets) }
}
