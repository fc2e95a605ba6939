const kiln = Kiln { height: 40, shelf_area: 400, spacing: 2, shelf_count: 4 }

// Numbers the pots from 1, each of which is a height, an area and a temperature.
fn queue(pots: [(Int, Int, Int)]) -> List<Piece> {
  List.filled_by(pots.size, i => {
    Piece {
      ticket: i + 1,
      height: pots[i].0,
      area: pots[i].1,
      kind: :glaze,
      temperature: u16(pots[i].2),
      lowest: u16(pots[i].2),
      highest: u16(pots[i].2),
    }
  })
}

// Describes each shelf by its height and its tickets, as in "20: 1 3 / 5: 2".
fn planned(pots: [(Int, Int, Int)]) -> Text {
  propose(kiln, queue(pots))
    .map(shelf => "{shelf.height}: {shelf.pieces.map(piece => "{piece.ticket}").join(" ")}")
    .join(" / ")
}

fn loaded_tickets(waiting: [Piece]) -> List<Int> {
  pieces_on(propose(kiln, waiting)).map(piece => piece.ticket).sorted()
}

test "the oldest pot sets the temperature, however many others want another" {
  expect planned([(5, 50, 1000), (5, 50, 1220), (5, 50, 1220), (5, 50, 1001), (6, 50, 1000)])
    == "6: 5 1"
}

test "the oldest pot sets the kind, and the other kind waits even at the same temperature" {
  var waiting = queue(List.filled(4, (5, 50, 1000)))
  for i in [0, 3] { waiting[i].kind = :bisque }
  expect loaded_tickets(waiting) == [1, 4] and loaded_tickets(waiting[1..]) == [2, 3]
}

test "a pot that doesn't fit the empty kiln holds nobody up" {
  expect planned([(39, 50, 1000), (5, 401, 1060), (5, 50, 1220)]) == "5: 3"
  expect planned([(39, 50, 1000)]) == "" and planned([]) == ""
}

test "a load may use the last centimeter and the last of a shelf" {
  expect planned([(38, 400, 1220), (1, 1, 1220)]) == "38: 1"
  expect planned([(20, 400, 1220), (17, 400, 1220), (16, 399, 1220), (16, 1, 1220)])
    == "20: 1 / 16: 3 4"
}

test "tall pots share a shelf, which leaves room for the short ones" {
  expect planned([(25, 200, 1220), (4, 200, 1220), (24, 200, 1220), (5, 200, 1220)])
    == "25: 1 3 / 5: 4 2"
}

test "an old pot goes in even where two newer ones would fill the kiln better" {
  expect planned([(30, 210, 1220), (18, 400, 1220), (18, 400, 1220)]) == "30: 1"
}

test "a pot takes a gap that restacking would close" {
  expect planned([(16, 350, 1220), (19, 200, 1220), (2, 200, 1220), (13, 50, 1220)])
    == "19: 2 3 / 16: 1 4"
}

test "a shelf that a tall pot raises moves to the top" {
  expect planned([(14, 300, 1220), (7, 100, 1220), (12, 350, 1220), (18, 50, 1220)])
    == "18: 3 4 / 14: 1 2"
}

test "a pot that was passed over gets a gap that a later one opens" {
  sizes = [(12, 250), (2, 150), (15, 50), (10, 200), (18, 150), (14, 100), (5, 200), (9, 50)]
  pots = sizes.map(((height, area)) => (height, area, 1220))
  expect not planned(pots[..7]).contains(" 6")
  expect planned(pots) == "18: 5 3 4 / 14: 1 8 6 / 2: 2"
}

// Restacking finds no room for pot 4, but finds some for 5, which is the same but taller.
test "a pot that was passed over gets the room that's made for a newer one" {
  sizes = [(12, 150), (6, 200), (20, 100), (11, 300), (17, 300)]
  expect planned(sizes.map(((height, area)) => (height, area, 1220))) == "20: 3 4 / 12: 1 2"
}

// Pot 4 needs more area than 5, so the claim about newer pots that are as big doesn't cover it.
test "it gets that room even if the newer pot is narrower" {
  sizes = [(8, 100), (19, 200), (11, 250), (5, 200), (13, 150)]
  expect planned(sizes.map(((height, area)) => (height, area, 1220))) == "19: 2 4 / 11: 3 1"
}

// Pots of these sizes that accept 1200 to 1260, but for those that are given their one temperature.
fn ranged(sizes: [(Int, Int)], narrow: [(Int, u16)]) -> List<Piece> {
  var waiting = queue(sizes.map(((height, area)) => (height, area, 1220)))
  for edit piece in waiting { piece = Piece { ..piece, lowest: 1200, highest: 1260 } }
  for (ticket, only) in narrow {
    waiting[ticket - 1] = Piece {
      ..waiting[ticket - 1],
      temperature: only,
      lowest: only,
      highest: only,
    }
  }

  waiting
}

// As above, restacking for pot 8 opens a gap for 6, and restacking for 5 makes room for 4.
test "a pot that was passed over goes before the newer one that made room, if their ranges don't meet" {
  sizes = [(12, 250), (2, 150), (15, 50), (10, 200), (18, 150), (14, 100), (5, 200), (9, 50)]
  expect loaded_tickets(ranged(sizes, [(6, 1250), (8, 1210)])) == [1, 2, 3, 4, 5, 6]

  others = [(12, 150), (6, 200), (20, 100), (11, 300), (17, 300)]
  expect loaded_tickets(ranged(others, [(4, 1250), (5, 1210)])) == [1, 2, 3, 4]
}

test "a pot that loses its place to an older one doesn't narrow the range" {
  sizes = [(12, 150), (6, 200), (20, 100), (11, 300), (17, 300), (1, 1)]
  expect loaded_tickets(ranged(sizes, [(5, 1210), (6, 1250)])) == [1, 2, 3, 4, 6]
}

test "a pot that was passed over doesn't get a gap once the load's range has left it behind" {
  sizes = [(12, 250), (2, 150), (15, 50), (10, 200), (18, 150), (14, 100), (1, 1), (9, 50)]
  expect loaded_tickets(ranged(sizes, [])).has(6)
  expect loaded_tickets(ranged(sizes, [(6, 1250), (7, 1210)])) == [1, 2, 3, 4, 5, 7, 8]
}

// NOTES.md allows for this. Pot 5 has no room at its turn, and only gets in if 7 opens a
// gap.
test "a pot that returns to the middle of the queue can close such a gap" {
  sizes = [(9, 230), (21, 170), (1, 180), (9, 200), (12, 50), (3, 380), (2, 90)]
  waiting = queue(sizes.map(((height, area)) => (height, area, 1220)))
  expect loaded_tickets(waiting[..5]) == [1, 2, 3, 4]
  expect loaded_tickets(waiting.filter(piece => piece.ticket != 6)) == [1, 2, 3, 4, 5, 7]
  expect loaded_tickets(waiting) == [1, 2, 3, 4, 6]
}

test "a load has no more shelves than the studio owns" {
  expect planned(List.filled(5, (2, 400, 1220))) == "2: 1 / 2: 2 / 2: 3 / 2: 4"
}

// These two have no time limit, so that they fail on any machine if they take too many steps.
test "a load of 7,000 beads is planned quickly" {
  beads = queue(List.filled(7000, (1, 1, 1220)))
  expect pieces_on(propose(Kiln { height: 100, shelf_area: 3000 }, beads)) == beads
}

test "a load is planned quickly from 7,000 mixed beads that overflow the kiln" {
  beads = queue(List.filled_by(7000, i => (1 + i % 3, 1 + i % 5, 1220)))
  shelves = propose(Kiln { height: 100, shelf_area: 3000 }, beads)
  expect shelves.map(shelf => shelf.area_used()) == List.filled(6, 3000)
}

// ## Generated queues
// The sizes are close to the kiln's, so that most loads are crowded and some pots are too big.

pub type SampleHeight = Int where 1 <= it <= 41
pub type SampleWidth = Int where 1 <= it <= 21
pub type SampleStep = Int where 0 <= it <= 3

// It prefers `warmth` steps of 10 °C above 1200, and accepts this many steps below and above that.
pub data Sample {
  height: SampleHeight,
  width: SampleWidth,
  is_bisque: Bool,
  warmth: SampleStep,
  below: SampleStep,
  above: SampleStep,
}

pub fn sample_queue(samples: [Sample]) -> List<Piece> {
  var waiting = queue(samples.map(it => (it.height, it.width * it.width, 1200 + 10 * it.warmth)))
  for i, edit piece in waiting {
    if samples[i].is_bisque { piece.kind = :bisque }
    piece.lowest -= u16(10 * samples[i].below)
    piece.highest += u16(10 * samples[i].above)
  }

  waiting
}

// The temperatures that these samples could be fired together at, found by trying each one.
fn shared_by(pieces: [Piece]) -> List<Int> {
  var shared = List<Int>()
  for temperature in 1170..=1260 {
    if pieces.all(it => it.kind == pieces[0].kind and it.lowest <= temperature <= it.highest) {
      shared.push(temperature)
    }
  }

  shared
}

pub type SampleSpacing = Int where 0 <= it <= 3
pub type SampleShelfCount = Int where 1 <= it <= 6

pub data SampleKiln {
  height: SampleHeight,
  width: SampleWidth,
  spacing: SampleSpacing,
  shelf_count: SampleShelfCount,
}

// Returns the usual kiln, and one that's from 5 to 85 cm tall.
pub fn sample_kilns(sample: SampleKiln) -> List<Kiln> {
  SampleKiln { height, width, spacing, shelf_count } = sample
  [kiln, Kiln { height: height * 2 + 3, shelf_area: width * 40, spacing, shelf_count }]
}

test "listing another pot never pushes an older one out of the load" (
  samples: List<Sample>,
  sample: SampleKiln,
) {
  waiting = sample_queue(samples)
  for drawn in sample_kilns(sample) {
    everything = pieces_on(propose(drawn, waiting))
    for count in 0..waiting.size {
      expect pieces_on(propose(drawn, waiting[..count])).all(piece => everything.has(piece))
    }
  }
}

test "no pot that could join by kind and range is left out of a gap that it fits" (
  samples: List<Sample>,
  sample: SampleKiln,
) {
  for drawn in sample_kilns(sample) { expect_no_room(drawn, sample_queue(samples)) }
}

fn expect_no_room(drawn: Kiln, waiting: [Piece]) {
  shelves = propose(drawn, waiting)
  loaded = pieces_on(shelves)
  for piece in waiting {
    if loaded.has(piece) or shared_by(loaded + [piece]).is_empty() { continue }
    expect not stays_within(drawn, shelves + [Shelf { height: piece.height, pieces: [piece] }])
    for level, shelf in shelves {
      var fuller = copy shelves
      fuller[level] = Shelf {
        height: max(shelf.height, piece.height),
        pieces: shelf.pieces + [piece],
      }

      expect not stays_within(drawn, fuller)
    }
  }
}

test "a load is fired at the shared temperature that's nearest to its oldest pot's" (
  samples: List<Sample>,
) {
  shelves = propose(kiln, sample_queue(samples))
  loaded = pieces_on(shelves).sorted_by(piece => piece.ticket)
  oldest = loaded.first() else return
  nearest = shared_by(loaded).min_by(it => (it - oldest.temperature).abs()) else panic("it's mixed")
  expect firing_for(shelves) is some((kind, temperature))
    and kind == oldest.kind
    and temperature == nearest
}

test "with room for all, each pot joins if it suits the older ones that did" (
  samples: List<Sample>,
) {
  waiting = sample_queue(samples)
  var joined = List<Piece>()
  for piece in waiting {
    if not shared_by(joined + [piece]).is_empty() { joined.push(piece) }
  }

  roomy = Kiln { height: 300, shelf_area: 100_000 }
  expect pieces_on(propose(roomy, waiting)).sorted_by(piece => piece.ticket) == joined
}
