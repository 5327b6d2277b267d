part of answers

pub spec fn begins(order: [Stop], rival: Rival) -> Bool {
  opaque

  every concert, stop in order { stop == rival.stop(concert) }
}

pub proof fn tie_with_one_more(order: [Stop], stop: Stop, rival: Rival) {
  require wins_tie(order, rival),
    not begins(order, rival) or is_no_later(stop, rival.stop(order.size))
  claim wins_tie(order + [stop], rival)
  claim begins(order + [stop], rival) == (begins(order, rival) and stop == rival.stop(order.size))
}
