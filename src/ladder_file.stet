// Reads the ladders from JSON, and checks that every step up one of them only widens.
import json { Json }
import ./calendar { minutes_per_day, minutes_per_hour }
import ./ladders { EdgeRung, Ladders, StartRung, only_merges }
import ./session { Places, Years }

data LadderFile {
  ages: List<List<Years>>,
  starts: List<Text>,
  branches: List<Places>,
  lengths: List<List<Size>>?,
}

LadderFile is Json { null_is_none = false }

pub data InvalidLadders { message: Text }

// The file may leave out the ladder of lengths, unless the run `needs_lengths`.
pub fn parse(bytes: [u8], needs_lengths: Bool = false) -> Ladders {
  // A step up only merges bands, so fewer steps never means more blurring.
  claim if succeeds { only_merges(result.ages) and only_merges(result.lengths) }
  claim if succeeds {
    every at in 1..result.starts.size { result.starts[at] % result.starts[at - 1] == 0 }
  }

  claim if succeeds and needs_lengths { not result.lengths.is_empty() }

  file = json.decode_strict<LadderFile>(bytes) catch e { fail InvalidLadders { message: "{e}" } }
  Ladders {
    ages: edge_ladder("ages", file.ages),
    starts: start_ladder(file.starts),
    // A record's branch is trimmed too, so it could never match a name with spaces around it.
    branches: branch_ladders(file.branches.map(places => places.map(place => copy place.trim()))),
    lengths: length_ladder(file.lengths, needs_lengths),
  }
}

fn length_ladder(rungs: List<List<Size>>?, is_needed: Bool) -> List<EdgeRung> {
  if rungs is some(given) { return edge_ladder("lengths", given) }
  if is_needed {
    fail InvalidLadders { message: "lengths: there has to be a ladder to blur them on" }
  }

  []
}

fn edge_ladder(name: Str, rungs: [List<Size>]) -> List<EdgeRung> {
  claim if succeeds {
    result.size == rungs.size and every at, rung in result { rung == rungs[at] }
  }

  if rungs.is_empty() {
    fail InvalidLadders { message: "{name}: there has to be a rung" }
  }

  var ladder = List<EdgeRung>()
  for edges in rungs {
    rung = EdgeRung.of(edges)
      else fail InvalidLadders { message: "{name}: {edges} has to begin with 0 and rise" }

    if ladder.last() is some(narrower) and not merges_bands(rung, narrower) {
      fail InvalidLadders { message: "{name}: {rung} has to merge bands of the rung before it" }
    }

    ladder.push(rung)
  }

  ladder
}

fn merges_bands(wider: EdgeRung, narrower: EdgeRung) -> Bool {
  wider.size < narrower.size and wider.all(edge => narrower.has(edge))
}

fn start_ladder(rungs: [Text]) -> List<StartRung> {
  claim if succeeds {
    result.size == rungs.size and every at, width in result { parse_width(rungs[at]) == width }
  }

  if rungs.is_empty() {
    fail InvalidLadders { message: "starts: there has to be a rung" }
  }

  var widths = List<StartRung>()
  for rung in rungs {
    width = parse_width(rung) else fail InvalidLadders {
      message: "starts: \"{rung}\" isn't a width like 30m, 3h, 1d or 2w",
    }

    if widths.last() is some(narrower) and (width <= narrower or width % narrower != 0) {
      fail InvalidLadders { message: "starts: {rung} has to be a multiple of the rung before it" }
    }

    widths.push(width)
  }

  widths
}

fn parse_width(text: Str) -> StartRung? {
  unit = match try text.bytes.last() {
    'm' => 1
    'h' => minutes_per_hour
    'd' => minutes_per_day
    'w' => 7 * minutes_per_day
    else => return none
  }

  count = try Size.of(try text.bytes[..text.size - 1].parse_digits(10))
  StartRung.of(try count.checked_mul(unit))
}

// The places have to form a tree, so that a published name means just one thing.
fn branch_ladders(ladders: [Places]) -> Map<Text, Frozen<Places>> {
  // A branch is only ever published as itself, or as a place that's listed after it.
  claim if succeeds {
    every name, places in result { places.first() == name and ladders.has(places) }
  }

  claim if succeeds {
    every places in ladders { places.first() is some(name) and result.has(name) }
  }

  if ladders.is_empty() {
    fail InvalidLadders { message: "branches: there has to be a branch" }
  }

  var branches = Map<Text, Frozen<Places>>()
  for places in ladders {
    if places.is_empty() or places.any(place => place.is_blank()) {
      fail InvalidLadders { message: "branches: a name is missing" }
    }

    if branches.has(places[0]) {
      fail InvalidLadders { message: "branches: \"{places[0]}\" is listed twice" }
    }

    branches[places[0]] = Frozen.of(places)
  }

  var parents = Map<Text, Text?>()
  for places in ladders {
    for at in 1..places.size {
      place = places[at]
      if branches.has(place) {
        fail InvalidLadders { message: "branches: \"{place}\" is both a branch and a wider place" }
      }

      parent: Text? = places.get(at + 1)
      if parents.get_or_insert(place, parent) != parent {
        fail InvalidLadders { message: "branches: \"{place}\" has to widen the same way each time" }
      }
    }
  }

  branches
}
