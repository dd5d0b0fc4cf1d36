part of release

// The prover has to know that `<` orders rows before it trusts a sort.
proof fn rows_can_be_sorted(lines: [List<Text>]) {
  claim is_strict_weak_order(lines, (a, b) => a < b)
}

proof fn rows_have_one_order(a: [List<Text>], b: [List<Text>]) {
  require is_permutation(a, b), a.sorted((x, y) => x < y), b.sorted((x, y) => x < y)
  claim a == b

  // Different rows never tie, so there's only one way to sort them.
  permutation_sorted(a, b, (x, y) => x < y)
}

proof fn same_kept_cells_same_rows(format: Format, a: Group, b: Group) {
  require a.description == b.description
  require is_permutation(
    a.sessions.map(session => session.kept),
    b.sessions.map(session => session.kept),
  )
  claim format.row_cells(a) == format.row_cells(b)

  shared_cells = format.blurred_cells(a.description)
  (kept_a, kept_b) =
    (a.sessions.map(session => session.kept), b.sessions.map(session => session.kept))
  prove a.sessions.map(session => format.blurred_cells(a.description) + session.kept)
    == kept_a.map(kept => shared_cells + kept)
  prove b.sessions.map(session => format.blurred_cells(b.description) + session.kept)
    == kept_b.map(kept => shared_cells + kept)
  prove is_permutation(
    kept_a.map(kept => shared_cells + kept),
    kept_b.map(kept => shared_cells + kept),
  )
  rows_have_one_order(format.row_cells(a), format.row_cells(b))
}
