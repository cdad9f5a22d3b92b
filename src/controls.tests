// What the keys do to the plan, by example. keys.tests compares every key with a plain model.
import ./driver { Game, down, left, right, sail, up }

test "a digit chooses the ground and a letter the net, for the selected cell alone" {
  table = Game.new(1).press("{down}{right}4s")
  expect table.orders("Lunde").starts_with("Lunde Røs g Mal s Røs g")
  expect table.orders("Terna").starts_with("Terna Ves g Ves g Ves g")
  expect table.selected_cell() == "Mal s"
}

test "a boat that stayed in port goes out again with the same net" {
  expect Game.new(1).press("tp").orders("Terna").starts_with("Terna port Ves g")
  expect Game.new(1).press("tp6").orders("Terna").starts_with("Terna Nor t Ves g")
}

test "f copies an order to the later weeks" {
  table = Game.new(1).press("ll5sf")
  expect table.orders("Terna").starts_with("Terna Ves g Ves g" + " Fug s".repeat(6))
}

test "the selection stops at the edges of the table" {
  expect Game.new(1).press("{up}{left}kh1").orders("Terna").starts_with("Terna Røs g Ves g")
  far_corner = Game.new(1).press("jl".repeat(20) + "1")
  expect far_corner.orders("Havørn").starts_with("Havørn" + " Nor t".repeat(7) + " Røs t")
}

test "u takes back one change at a time, and the projection with it" {
  expect Game.new(1).press("4tfuuu").text() == Game.new(1).screen().text()
  expect Game.new(1).press("4tfu").text() == Game.new(1).press("4t").text()
  expect Game.new(1).press("444u").text() == Game.new(1).screen().text()
}

test "keys that are meant for the plan do nothing in the report" {
  expect Game.new(1).press("{sail}4p ").orders("Terna") == "Terna" + " Ves g".repeat(8)
}
