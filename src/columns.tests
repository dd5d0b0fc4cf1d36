test "a header needs each column once" {
  expect Columns.from_header("card,age,start") fails :missing_column("branch")
  expect Columns.from_header("card,age,start,branch,Card") fails :repeated_column("card")
  expect Columns.from_header(`card,"age`) fails :not_csv
}
