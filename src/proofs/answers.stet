part of answers

pub spec fn begins(order: [Int], rival: Rival) -> Bool {
  opaque

  every concert, city in order { city == rival.city(concert) }
}

pub proof fn tie_with_one_more(order: [Int], city: Int, rival: Rival) {
  require wins_tie(order, rival), not begins(order, rival) or city <= rival.city(order.size)
  claim wins_tie(order + [city], rival)
  claim begins(order + [city], rival) == (begins(order, rival) and city == rival.city(order.size))
}
