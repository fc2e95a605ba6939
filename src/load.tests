import ./shelves { Piece }

const kiln = Kiln { height: 36, shelf_area: 400, spacing: 2, shelf_count: 4 }

const mug = Piece {
  ticket: 1,
  height: 10,
  area: 100,
  kind: :glaze,
  temperature: 1220,
  lowest: 1220,
  highest: 1220,
}

fn is_saved(shelves: [Shelf]) -> Bool { can_be_fired(kiln, :glaze, 1220, shelves) }

fn shelf_of(piece: Piece, count: Size = 1) -> Shelf {
  Shelf { height: piece.height, pieces: List.filled(count, piece) }
}

test "a load can fill the kiln, but not be a centimeter or a shelf over" {
  expect is_saved(List.filled(3, shelf_of(mug, 4)))
  expect not is_saved([shelf_of(mug), shelf_of(mug), shelf_of(Piece { ..mug, height: 11 })])
  expect not is_saved([shelf_of(Piece { ..mug, area: 201 }, 2)])
  expect not is_saved(List.filled(5, shelf_of(Piece { ..mug, height: 1 })))
}

test "a load isn't empty or mixed, and each shelf is as tall as its tallest pot" {
  expect not is_saved([])
  expect not is_saved([
    Shelf {
      height: 10,
      pieces: [mug, Piece { ..mug, temperature: 1221, lowest: 1221, highest: 1221 }],
    },
  ])
  expect not is_saved([Shelf { height: 10, pieces: [mug, Piece { ..mug, kind: :bisque }] }])
  expect not is_saved([Shelf { height: each(9, 11), pieces: [mug] }])
}

test "a load's temperature is in each pot's range, whose ends are included" {
  vase = Piece { ..mug, lowest: 1200, highest: 1260 }
  temperature = each(1199, 1200, 1260, 1261)
  expect can_be_fired(kiln, :glaze, temperature, [shelf_of(vase)]) == (temperature is 1200 | 1260)
  expect not can_be_fired(kiln, :bisque, temperature, [shelf_of(vase)])
}
