import json
import tilings { Address, Window }

import ./model
import ./systems { System, View }

test "an address finds its tile again, and its chain of parents" (system: System, view: View) {
  tiling = system.tiling()
  for tile in tiling.patch(view.window()).tiles.last_items(6) {
    expect tiling.tile(Address.parse("{tile.address}") else panic("it reads back")) == tile
    var address = tile.address
    for _ in 0..=tile.address.path.size {
      address = address.parent()
      expect tiling.tile(address) is some(ancestor) and model.holds_start_of(ancestor, tile)
    }
  }
}

type Step = Int where 0 <= it <= 5
type Steps = List<Step> where it.size <= 4

test "a tile has no address but the one that a patch gives" (system: System, steps: Steps) {
  tiling = system.tiling()
  address = Address { level: 0, path: steps.map(step => step) }
  if tiling.tile(address) is some(tile) {
    expect tiling.patch(Window.around([tile.corners[0]])).tiles.has(tile)
  } else {
    expect tiling.neighbors_of(address) is none
  }
}

test "four chairs have each parent" {
  tiling = tilings.chair()
  parent = tiling.tile(Address { level: 1, path: [2, 3] }) else panic("it exists")
  tiles = tiling.patch(Window.around(parent.corners)).tiles
  children = tiles.filter(tile => tile.address.parent() == parent.address)
  expect children.map(tile => "{tile.address}").sorted() == ["/2/3/0", "/2/3/1", "/2/3/2", "/2/3/3"]
  expect tiling.neighbors_of(parent.address) is none
}

test "an address is saved in JSON as its text" {
  expect json.encode(Address { level: 1, path: [2, 0] }) == `"/2/0/*"`
  expect json.decode<Address>(`"/2/0/*"`) == Address { level: 1, path: [2, 0] }
}

// Users save addresses, so these mustn't change from one version to the next.
test "the built-in tilings keep their addresses" {
  spot = Window.new(10.3, -7.6, 10.3, -7.6)
  found = [System.kite_and_dart, :rhombus, :chair].map(system => {
    tile = system.tiling().patch(spot).tiles[0]
    "{tile.shape} {tile.address}"
  })

  expect found.join(", ") == "kite /1/0/0/1/2/1/1/0/1, thick /1/2/0/1/1/0/2/1/2/1, chair /0/2/2/0/3"
}

test "custom tilings keep their addresses too" {
  spot = Window.new(10.3, -7.6, 10.3, -7.6)
  found = [System.pinwheel, :sphinx, :sevenths, :mixed].map(system => {
    tile = system.tiling().patch(spot).tiles[0]
    "{tile.shape} {tile.address}"
  })

  expect found.join(", ")
    == "triangle /2/1/4/1/1, sphinx /1/1/0/1, triangle /0/1/2/2/3/3, square /2/0/0/2/3/2"
}
