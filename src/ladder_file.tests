const example: [u8] = embed "../example/ladders.json"

// Returns why these ladders are refused, or "" if they aren't.
fn refusal(ages: Str = "[[0]]", starts: Str = `["1h"]`, branches: Str = `[["A"]]`) -> Text {
  _ = parse("\{\"ages\": {ages}, \"starts\": {starts}, \"branches\": {branches}}") catch e {
    return e.message
  }

  ""
}

test "the example is read" {
  found = parse(example)
  expect found.ages[1] == [0, 18, 35, 55]
  expect found.starts == [30, 60, 180, 1440]
  expect found.branches["Harbor"] == Frozen.of(["Harbor", "Downtown", "Whole city"])
  expect found.lengths == [[0, 15, 30, 60], [0, 30], [0]]
}

test "a ladder may have one rung, but not none" {
  expect refusal() == ""
  expect refusal(ages: "[]") == "ages: there has to be a rung"
  expect refusal(starts: "[]") == "starts: there has to be a rung"
  expect refusal(branches: "[]") == "branches: there has to be a branch"
}

test "an age rung covers every age once" {
  rung = each("[]", "[5, 18]", "[0, 18, 13]", "[0, 18, 18]")
  expect refusal(ages: "[{rung}]") == "ages: {rung} has to begin with 0 and rise"
}

test "an age rung merges bands of the one before" {
  rung = each("[0, 20]", "[0, 18, 65]", "[0, 13, 18, 65]")
  expect refusal(ages: "[[0, 18, 65], {rung}]")
    == "ages: {rung} has to merge bands of the rung before it"
}

test "the lengths may be left out, unless they're needed" {
  file = `{"ages": [[0]], "starts": ["1h"], "branches": [["A"]]}`
  expect parse(file).lengths.is_empty()
  expect parse(file, needs_lengths: true) fails InvalidLadders {
    message: "lengths: there has to be a ladder to blur them on",
  }
}

test "the lengths are checked just as the ages are" {
  ladder = each(
    "[[0, 9999], [0]]",
    "[]",
    "[[]]",
    "[[5, 30]]",
    "[[0, 30, 15]]",
    "[[0, 30], [0, 15]]",
    "[[0, 30], [0, 30]]",
    "[[0, -1]]",
    "[[0, 1.5]]",
    "[0, 30]",
    "null",
  )
  expect refusal(ages: "[[0]], \"lengths\": {ladder}")
    == refusal(ages: ladder).replace("ages", "lengths")
}

expect parse_width("2w") == 20_160

test "a width is a positive number and a unit" {
  width = each("", "h", "30", "0m", "-1h", "1.5h", "1 h", "1é", "72057594037927935w")
  expect refusal(starts: "[\"{width}\"]")
    == "starts: \"{width}\" isn't a width like 30m, 3h, 1d or 2w"
}

test "a time rung merges bands of the one before" {
  width = each("30m", "60m", "90m")
  expect refusal(starts: "[\"1h\", \"{width}\"]")
    == "starts: {width} has to be a multiple of the rung before it"
}

test "the places form a tree" {
  expect refusal(branches: each("[[]]", `[["A", " "]]`)) == "branches: a name is missing"
  expect refusal(branches: each(`[["A"], ["A", "X"]]`, `[["A"], ["A "]]`))
    == `branches: "A" is listed twice`
  expect refusal(branches: `[["B", "A"], ["A"]]`)
    == `branches: "A" is both a branch and a wider place`

  forked =
    each(`[["A", "X", "Y"], ["B", "X", "Z"]]`, `[["A", "X", "Y"], ["B", "X"]]`, `[["A", "X", "X"]]`)
  expect refusal(branches: forked) == `branches: "X" has to widen the same way each time`
}

test "JSON of another shape is refused" {
  expect parse(each("", "[]", `{"ages": [[0]], "starts": ["1h"]}`)) fails InvalidLadders { .. }
  expect refusal(ages: "[[0, -1]]").starts_with(`"ages[0][1]"`)
}
