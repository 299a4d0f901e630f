const labial = Value { feature: 0, choice: 1 }
const velar = Value { feature: 0, choice: 2 }
const voiced = Value { feature: 1, choice: 1 }

// Declares p, b and k, but no g.
fn stops() -> Inventory {
  var inventory = Inventory([
    Feature { name: "place", values: ["labial", "velar"] },
    Feature { name: "voiced", values: ["voiced"] },
  ])
  inventory.declare(Sound { symbol: "p", choices: [1, 0] })
  inventory.declare(Sound { symbol: "b", choices: [1, 1] })
  inventory.declare(Sound { symbol: "k", choices: [2, 0] })
  inventory
}

test "altering a feature keeps the others" {
  expect stops().alter(0, [voiced]) == 1
  expect stops().alter(0, [velar]) == 2
  expect stops().alter(2, [labial, voiced]) == 1
  expect stops().alter(1, []) == 1
}

test "a combination that isn't declared is refused, however near a sound is" {
  expect stops().alter(2, [voiced]) fails Undeclared { base: 2, choices: [2, 1] }
  expect stops().describe([2, 1]) == "[velar voiced]"
}

test "two sounds can't share a symbol or their features" {
  var inventory = stops()
  expect inventory.declare(Sound { symbol: "k", choices: [2, 1] }) fails Taken { by: 2 }
  expect inventory.declare(Sound { symbol: "v", choices: [1, 1] }) fails Taken { by: 1 }
}

test "a value is found by its name" {
  expect find_value(stops().features, "velar") == velar
  expect find_value(stops().features, "voiced") == voiced
  expect find_value(stops().features, "place") is none
}
