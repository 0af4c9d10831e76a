test "case and spacing don't matter" {
  expect parse("  Probe  3\t4 ") == :show(:probe(Spot { x: 3, y: 4 }))
}

test "a command with the wrong arguments gets its usage" {
  line = each("probe", "probe 1", "probe 1 2 3", "probe -1 2", "probe 1 1000", "probe x y")
  expect parse(line) fails BadCommand { hint: "usage: probe X Y" }
}

test "any other line is unknown" {
  expect parse(each("", "dance", "é")) fails BadCommand { hint: "unknown command; try help" }
}

test "a name is short and plain" {
  expect parse("join Ann_2") == :join("ann_2")
  name = each("2ann", "_ann", "a".repeat(17), "é", "a\x1b[2J", "ann smith")
  expect parse("join {name}") fails BadCommand { hint: "usage: join NAME" }
}

test "a map's layer, center and scale are optional" {
  center = Spot { x: 3, y: 4 }
  expect parse("map") == :show(:map(:owners, none))
  expect parse("map heat") == :show(:map(:heat, none))
  expect parse("map 3 4") == :show(:map(:owners, Focus { center, scale: 1 }))
  expect parse("map grains 3 4 5") == :show(:map(:grains, Focus { center, scale: 5 }))
  expect parse(each("map fire", "map 3", "map 3 4 0", "map 3 4 heat")) fails BadCommand { .. }
}

test "help fits a terminal" { expect help_lines().all(line => line.size <= 78) }

test "each list is asked for by its name" {
  expect parse("grains") == :show(:grains)
  expect parse("pools") == :show(:pools)
  expect parse("watch results") == :watch(:results)
  expect parse("wins") == :show(:wins)
  expect parse("watch scores") == :watch(:scores)
}

test "scout takes just one name" {
  expect parse("scout ANN") == :show(:scout("ann"))
  expect parse("watch scout ann") == :watch(:scout("ann"))
  line = each("scout", "scout 9x", "scout ann bob", "scout {"a".repeat(17)}", "scout é")
  expect parse(line) fails BadCommand { hint: "usage: scout NAME" }
}
