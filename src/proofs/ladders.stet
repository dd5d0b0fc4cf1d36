part of ladders

// A rung has no edge that the narrowest lacks, since each only merges the bands of the one before.
proof fn edges_are_on_first_rung(ladder: [EdgeRung], at: Int) {
  require 0 <= at < ladder.size, only_merges(ladder)
  claim every edge in ladder[at] { ladder[0].has(edge) }

  if at > 0 { edges_are_on_first_rung(ladder, at - 1) }
}

proof fn same_band_on_each_rung(ladder: [EdgeRung], a: Length, b: Length) {
  require not ladder.is_empty(), only_merges(ladder)
  require edge_band(ladder[0], a) == edge_band(ladder[0], b)
  claim every rung in ladder { edge_band(rung, a) == edge_band(rung, b) }

  prove every edge in ladder[0] { (edge <= a) == (edge <= b) }
  prove every at in 0..ladder.size {
    every edge in ladder[at] { (edge <= a) == (edge <= b) }
  } by {
    edges_are_on_first_rung(ladder, at)
  }

  prove every rung in ladder { edge_band(rung, a).includes(b) }
}
