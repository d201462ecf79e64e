// Examples of tiles that are made of halves, where a centerpiece covers just one of the two.

import tilings { Laying, Room }

import ../geometry/grid { box }
import ../geometry/polygon
import ./floor_helpers { next_to, number, parsed, tile_at, total_area, whole_centerpiece }
import ./systems { System }

// A Penrose ancestor's outline runs along seams, and a tile's address may be on either side of it.
test "a tile that a centerpiece covers half of keeps the other half" {
  (tiling, room) =
    (each(System.kite_and_dart, System.rhombus).tiling(), Room.new(box(-9, -9, 9, 9)))
  large = tiling.tile(parsed("/*/*/*/*")) else panic("it's a central ancestor")
  floor = tiling.lay(room, Laying.new(centerpiece: large.address))
  expect total_area(floor) == number(324)
  expect tile_at(floor, "/*/*/*/*").is_whole
    and floor.order_list().last() == whole_centerpiece(large.shape)

  var do_descend = Set<Bool>()
  for tile in tiling.lay(room, Laying.new()).tiles {
    [start, wing, end, other_wing] = tile.corners else panic("it has four corners")
    if not polygon.is_on_outline(large.corners, start.plus(end).scaled(1, 2)) { continue }
    descends = tile.address.parent().parent().parent().parent() == large.address
    do_descend.add(descends)

    laid = tile_at(floor, "{tile.address}")
    expect laid.corners == tile.corners and not laid.is_whole and laid.share == number(1, over: 2)
    [piece] = laid.pieces else panic("it should have one piece")
    expect Set.of(piece.outline) == Set.of([start, if descends { other_wing } else { wing }, end])
    expect next_to(floor, "{tile.address}").has("/*/*/*/*")
  }

  expect do_descend.size == 2
}
