// The arithmetic behind `nobody_loses_by_a_deal`.
part of deal

// Someone pays `cost` and gains `bought`, as one of `count` who split `share`.
proof fn a_buyer_breaks_even(cost: Int, bought: Int, worth: Price, share: Int, count: Int) {
  require count > 0 and is_fair(cost, worth, share, whole * count)
  require is_fair(bought, share, 1, count)
  claim (cost * whole - bought * worth).abs() < whole + worth

  mul_monotonic(bought * count, share + count, worth)
}

// An owner of `share` is paid that share of a newcomer's cost, and gives up that share of their
// part.
proof fn an_owner_breaks_even(
  paid: Int,
  lost: Int,
  share: Parts,
  cost: Int,
  bought: Int,
  worth: Price,
) {
  require (cost * whole - bought * worth).abs() < whole + worth
  require is_fair(paid, cost, share, whole) and is_fair(lost, bought, share, whole)
  claim (paid * whole - lost * worth).abs() < 2 * (whole + worth)

  mul_monotonic(cost * whole - bought * worth, whole + worth, share)
}
