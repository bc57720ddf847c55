// What things cost. Each camel or set of saddles costs half as much again as the one before.

pub const first_herd_size = 3
pub const first_capacity = 8

// How much more each camel can carry on the next size of saddle.
pub const jars_per_saddle = 2

// A price is none once it's more than any purse could hold.
pub fn of_camel(herd_size: Size) -> Size? { after_rises(80, herd_size - first_herd_size) }

pub fn of_saddles(capacity: Size) -> Size? {
  after_rises(400, (capacity - first_capacity) / jars_per_saddle)
}

fn after_rises(first_price: Size, rises: Int) -> Size? {
  var price = first_price
  for _ in 0..rises { price = try Size.of((price * 3 / 2).round_up(10)) }
  price
}

expect [3, 4, 5, 6].map(herd_size => of_camel(Size(herd_size))) == [80, 120, 180, 270]
expect of_saddles(8) == 400 and of_saddles(10) == 600 and of_saddles(1000) is none
