const sample_offer = Offer { ticket: 5, allowance: Allowance { up: 10, down: 3 } }

fn sample() -> Stripe {
  var stripe = Stripe.unused()
  stripe.renew(sample_offer)
  stripe
}

test "a stripe can spend all of its allowance, and no more" {
  var stripe = sample()
  expect stripe.spend(10) and stripe.spend(-13) and stripe.spend(13)
  expect not stripe.spend(each(1, -14))
}

test "a huge amount is refused without overflowing" {
  sign = each(1, -1)
  var stripe = sample()
  expect stripe.spend(sign) and not stripe.spend(sign * Int.max_value())
}

test "a stripe that has run out is sealed, and only then has a receipt" {
  var stripe = sample()
  expect stripe.spend(4) and stripe.receipt() == Receipt {}
  expect not stripe.spend(7) and not stripe.spend(0)
  expect stripe.receipt() == Receipt { ticket: 5, level: 7 }
}

test "a sealed stripe keeps what it spent, and only a later offer opens it" {
  var stripe = sample()
  stripe.seal(Offer { ..sample_offer, ticket: 4 })
  expect stripe.spend(4)
  stripe.seal(sample_offer)
  stripe.renew(sample_offer)
  expect not stripe.spend(0) and stripe.level == 7

  stripe.renew(Offer { ticket: 6, allowance: Allowance { up: 1 } })
  expect stripe.spend(1) and stripe.level == 1
}

test "a stripe can't spend an offer that was sealed before it came" {
  var stripe = Stripe.unused()
  stripe.seal(sample_offer)
  stripe.renew(sample_offer)
  expect not stripe.spend(1) and stripe.receipt() == Receipt { ticket: 5, level: 3 }
}
