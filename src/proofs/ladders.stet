part of ladders

proof fn same_band_on_each_rung(ladder: [EdgeRung], a: Length, b: Length) {
  require not ladder.is_empty(), only_merges(ladder)
  require edge_band(ladder[0], a) == edge_band(ladder[0], b)
  claim every rung in ladder { edge_band(rung, a) == edge_band(rung, b) }

  // No edge of the narrowest rung comes between them, and the wider rungs have no other edges.
  prove every edge in ladder[0] { (edge <= a) == (edge <= b) }
  prove every at in 0..ladder.size {
    every edge in ladder[at] { (edge <= a) == (edge <= b) }
  }
}
