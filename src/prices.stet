// What things cost. Saddles rise faster than camels, so that loads stay well short of the record
// gaps, and depots go on mattering.

pub const first_herd_size = 3
pub const first_capacity = 8

// How much more each camel can carry on the next size of saddle.
pub const jars_per_saddle = 2

pub const of_quartermaster = 5000

// Some camels and some sizes of saddle, and what they cost in all.
pub data Purchase { camels: Size = 0, saddles: Size = 0, cost: Size = 0 }

// A price is none once it's more than any purse could hold.
pub fn of_camel(herd_size: Size) -> Size? {
  after_rises(80, rises: herd_size - first_herd_size, percent: 50)
}

// What a camel from a herd of this size fetches: half of what it would cost to buy back.
pub fn of_camel_sold(herd_size: Size) -> Size? {
  require herd_size >= 1

  (try of_camel(herd_size - 1)) / 2
}

// What a herd of this size would fetch, if it were sold one camel at a time.
pub spec fn herd_value(herd_size: Int) -> Int {
  decreases max(herd_size, 0)

  smaller = Size.of(herd_size - 1) else return 0
  herd_value(smaller) + (of_camel(smaller) else 0) / 2
}

pub fn of_saddles(capacity: Size) -> Size? {
  after_rises(400, rises: (capacity - first_capacity) / jars_per_saddle, percent: 100)
}

fn after_rises(first_price: Size, rises: Int, percent: Size) -> Size? {
  claim if result is some(last_price) { last_price >= first_price }

  var price = first_price
  for _ in 0..rises {
    price = try Size.of((price + price * percent / 100).round_up(10))
  }

  price
}

expect [3, 4, 5, 6].map(herd_size => of_camel(Size(herd_size))) == [80, 120, 180, 270]
expect [2, 3, 4, 5, 8].map(herd_size => of_camel_sold(Size(herd_size))) == [40, 40, 40, 60, 205]
expect of_saddles(8) == 400 and of_saddles(10) == 800 and of_saddles(1000) is none
