// Why rounding keeps the sum of the weights near 1.
part of blur

spec fn total_of(amounts: [Amount], count: Int) -> F64 {
  require 0 <= count <= amounts.size <= 1 << 48
  claim 0.0 <= result <= F64(count) * 2e6
  decreases count

  if count == 0 { 0.0 } else { total_of(amounts, count - 1) + amounts[count - 1] }
}

// The first `count` weights add up to their amounts' share of the total.
proof fn shares_add_up(amounts: [Amount], weights: [F32], total: F64, count: Int) {
  require 0 <= count <= amounts.size <= 1 << 48, weights.size == amounts.size
  require 1e-9 <= total <= 1e21, total_of(amounts, count) <= total
  require every i in 0..count { identical(weights[i], F32(amounts[i] / total)) }
  claim every i in 0..count { 0.0 <= weights[i] <= 1.0 }
  claim is_share(sum_of(weights, count), total_of(amounts, count), total, F64(count))
  decreases count

  if count > 0 {
    (earlier, amount) = (total_of(amounts, count - 1), amounts[count - 1])
    prove earlier <= earlier + amount and amount <= earlier + amount
    shares_add_up(amounts, weights, total, count - 1)
    one_more_share(sum_of(weights, count - 1), earlier, amount, total, count - 1)
  }
}

spec fn is_share(sum: F64, part: F64, total: F64, count: F64) -> Bool {
  (sum - part / total).abs() <= part / total * 1e-7 + count * 1.5e-15
}

proof fn one_more_share(sum: F64, part: F64, amount: F64, total: F64, count: Int) {
  require 0 <= count <= 1 << 48, 1e-9 <= total <= 1e21
  require 0.0 <= amount <= total, 0.0 <= part <= total, part + amount <= total
  require is_share(sum, part, total, F64(count))
  claim 0.0 <= F32(amount / total) <= 1.0
  claim is_share(sum + F64(F32(amount / total)), part + amount, total, F64(count + 1))
}

proof fn whole_share(sum: F64, total: F64, count: Int) {
  require 0 <= count <= 1 << 48, 1e-9 <= total <= 1e21, is_share(sum, total, total, F64(count))
  claim (sum - 1.0).abs() <= 2e-7 + F64(count) * 2e-15
  claim every amount: F64 {
    if amount == total { F32(amount / total) == 1.0 }
  }

  prove total / total == 1.0
}
