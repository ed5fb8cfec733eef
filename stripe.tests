const sample_offer = Offer { lane: 0, ticket: 5, allowance: Allowance { up: 10, down: 3 } }

fn sample() -> Stripe {
  var stripe = Stripe.unused()
  stripe.renew(sample_offer)
  stripe
}

test "a stripe can spend all of its allowance, and no more" {
  var stripe = sample()
  expect stripe.spend(10) and stripe.spend(-13) and stripe.spend(13)
  expect not stripe.spend(each(1, -14))
}

test "a huge amount is refused without overflowing" {
  sign = each(1, -1)
  var stripe = sample()
  expect stripe.spend(sign) and not stripe.spend(sign * Int.max_value())
}

test "a stripe that has run out is sealed, and only then has a receipt" {
  var stripe = sample()
  expect stripe.spend(4) and stripe.receipt(0) == Receipt { lane: 0 }
  expect not stripe.spend(7) and not stripe.spend(0)
  expect stripe.receipt(0) == Receipt { lane: 0, ticket: 5, level: 7 }
}

test "a sealed stripe keeps what it spent, and only a later offer opens it" {
  var stripe = sample()
  stripe.seal(Offer { ..sample_offer, ticket: 4 })
  expect stripe.spend(4)
  stripe.seal(sample_offer)
  stripe.renew(sample_offer)
  expect not stripe.spend(0) and stripe.level == 7

  stripe.renew(Offer { lane: 0, ticket: 6, allowance: Allowance { up: 1 } })
  expect stripe.spend(1) and stripe.level == 1
}

test "a stripe can't spend an offer that was sealed before it came" {
  var stripe = Stripe.unused()
  stripe.seal(sample_offer)
  stripe.renew(sample_offer)
  expect not stripe.spend(1) and stripe.receipt(0) == Receipt { lane: 0, ticket: 5, level: 3 }
}

test "a stripe's bounds leave open only what the others may do" {
  var stripe = sample()
  expect stripe.bounds() is none

  // The total was 100, and the other stripes may add 20 or withdraw 5.
  stripe.renew(Offer { ..sample_offer, ticket: 6, window: Bounds { low: 92, high: 130 } })
  expect stripe.bounds() == Bounds { low: 95, high: 120 }
  expect stripe.spend(4)
  expect stripe.bounds() == Bounds { low: 99, high: 124 }
  stripe.give_up()
  expect stripe.bounds() is none
}

test "an allowance that's too large loses its larger direction first" {
  expect Allowance { up: 90, down: 5 }.cut_to(100) == Allowance { up: 90, down: 5 }
  expect Allowance { up: 90, down: 5 }.cut_to(50) == Allowance { up: 45, down: 5 }
  expect Allowance { up: 5, down: 90 }.cut_to(50) == Allowance { up: 5, down: 45 }
  expect Allowance { up: 90, down: 90 }.cut_to(50) == Allowance { up: 25, down: 25 }
}
