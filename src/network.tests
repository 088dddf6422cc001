test "a path leads to the pump, and leaves out other branches" {
  var network = Network {}
  trunk = network.add(Pipe { parent: none, limit: 100, fill_minutes: 10 })
  north = network.add(Pipe { parent: trunk, limit: 60, fill_minutes: 5 })
  south = network.add(Pipe { parent: trunk, limit: 60, fill_minutes: 5 })
  spur = network.add(Pipe { parent: north, limit: 30, fill_minutes: 1 })

  expect network.path(trunk) == [trunk]
  expect network.path(south) == [south, trunk]
  expect network.path(spur) == [spur, north, trunk]
}
