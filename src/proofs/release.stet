part of release

// `<` is a total order on rows, which the prover has to know before it trusts a sort.
proof fn rows_are_ordered(a: [Text], b: [Text], c: [Text]) {
  claim not (a < b and b < a)
  claim a < b or b < a or a == b
  claim not a < c or a < b or b < c

  if a.size > 0 and b.size > 0 {
    rows_are_ordered(a[1..], b[1..], if c.size > 0 { c[1..] } else { c })
  }
}

proof fn rows_can_be_sorted(lines: [List<Text>]) {
  claim is_strict_weak_order(lines, (a, b) => a < b)
}

proof fn rows_have_one_order(a: [List<Text>], b: [List<Text>]) {
  require is_permutation(a, b), a.sorted((x, y) => x < y), b.sorted((x, y) => x < y)
  claim a == b

  prove every i in 1..b.size { b[i - 1] < b[i] or b[i - 1] == b[i] } by {
    rows_are_ordered(b[i - 1], b[i], b[i])
  }

  // Different rows never tie, so there's only one way to sort them.
  permutation_sorted(a, b, (x, y) => x < y)
}

proof fn same_kept_cells_same_rows(a: Group, b: Group) {
  require a.description == b.description
  require is_permutation(
    a.sessions.map(session => session.kept),
    b.sessions.map(session => session.kept),
  )
  claim row_cells(a) == row_cells(b)

  shared_cells = description_cells(a.description)
  (kept_a, kept_b) =
    (a.sessions.map(session => session.kept), b.sessions.map(session => session.kept))
  prove a.sessions.map(session => description_cells(a.description) + session.kept)
    == kept_a.map(kept => shared_cells + kept)
  prove b.sessions.map(session => description_cells(b.description) + session.kept)
    == kept_b.map(kept => shared_cells + kept)
  prove is_permutation(
    kept_a.map(kept => shared_cells + kept),
    kept_b.map(kept => shared_cells + kept),
  )
  rows_have_one_order(row_cells(a), row_cells(b))
}
