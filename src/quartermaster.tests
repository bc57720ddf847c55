const buyer = Quartermaster { is_buying: true }

test "he buys whichever is cheaper, until he can't pay for either" {
  // Camels cost 80, 120, 180, 270, 410 and 620, and saddles 400 and 800.
  expect buyer.choose_purchase(79, 3, 8) == Purchase {}
  expect buyer.choose_purchase(80, 3, 8) == Purchase { camels: 1, cost: 80 }
  expect buyer.choose_purchase(1049, 3, 8) == Purchase { camels: 4, cost: 650 }
  expect buyer.choose_purchase(1060, 3, 8) == Purchase { camels: 4, saddles: 1, cost: 1050 }
  expect buyer.choose_purchase(2000, 3, 8) == Purchase { camels: 5, saddles: 1, cost: 1460 }
}

test "he goes on with one kind when the other has no price" {
  expect buyer.choose_purchase(400, 1000, 8) == Purchase { saddles: 1, cost: 400 }
  expect buyer.choose_purchase(80, 3, 1000) == Purchase { camels: 1, cost: 80 }
  expect buyer.choose_purchase(1_000_000, 1000, 1000) == Purchase {}
}

test "he buys nothing while buying is off" {
  expect Quartermaster { is_drafting: true }.choose_purchase(2000, 3, 8) == Purchase {}
}
