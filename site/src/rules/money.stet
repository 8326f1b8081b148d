// Amounts of money, and how to split one so that nothing is lost to rounding.

// The rules count in whole cents. Money is the same amount as people type it and read it.
pub type Cents = Int
pub type Money = Decimal(2)

// A million is far above anything in a shared home, and keeps every sum exact.
pub const max_price = 100_000_000

pub type Price = Cents where 0 <= it <= max_price

// It's none for an amount that's missing, negative or too large.
pub fn as_price(typed: Money?) -> Price? { Price.of((try typed).units) }

// Whether `portion` is less than one away from `amount * weight / total`.
pub spec fn is_fair(portion: Int, amount: Int, weight: Int, total: Int) -> Bool {
  amount * weight - total < portion * total < amount * weight + total
}

// Splits an amount in proportion to the weights. What's left after rounding down goes to those who
// lost the most by it, and to the earlier of two who lost the same.
pub fn split(amount: Int, weights: [Int]) -> List<Int> {
  require amount >= 0 and weights.all(weight => weight >= 0) and weights.sum() > 0
  claim result.size == weights.size and result.sum() == amount
  claim every i in 0..weights.size { is_fair(result[i], amount, weights[i], weights.sum()) }
  claim every portion in result { portion >= 0 }

  portions = Money.units(amount).split_by_weights(weights) else panic("the weights were checked")
  portions.map(portion => portion.units)
}

pub fn split_evenly(amount: Int, count: Size) -> List<Int> {
  require amount >= 0 and count > 0
  claim result.size == count and result.sum() == amount
  claim every portion in result { portion >= 0 and is_fair(portion, amount, 1, count) }

  split(amount, List.filled(count, 1))
}

expect split(1000, [1, 2, 0]) == [333, 667, 0]
expect split_evenly(100, 3) == [34, 33, 33]
expect split_evenly(1, 3) == [1, 0, 0]
