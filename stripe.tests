// The total was 100, and the other stripes may add 20 or withdraw 5.
fn sample() -> Stripe {
  Stripe.new(1, Allowance { up: 10, down: 3 }, Bounds { low: 92, high: 130 })
}

test "a stripe can spend all of its allowance, and no more" {
  var stripe = sample()
  expect not stripe.spend(11)
  expect stripe.spend(10)
  expect not stripe.spend(1)
  expect not stripe.spend(-14)
  expect stripe.spend(-13)
  expect stripe.net == -3
}

test "a huge amount is refused without overflowing" {
  var stripe = sample()
  expect stripe.spend(1) and not stripe.spend(Int.max_value())
  expect stripe.spend(-2) and not stripe.spend(-Int.max_value())
}

test "a stripe remembers how far it went in each direction" {
  var stripe = sample()
  for amount in [7, -9, 2] { expect stripe.spend(amount) }
  expect stripe.net == 0
  expect stripe.need == Allowance { up: 7, down: 2 }
  expect not stripe.spend(50) and stripe.need.up == 50
}

test "a stripe's bounds leave open only what the others may do" {
  var stripe = sample()
  expect stripe.bounds() == Bounds { low: 95, high: 120 }
  expect stripe.spend(4)
  expect stripe.bounds() == Bounds { low: 99, high: 124 }
}

test "a sealed stripe keeps what it spent, and only a later round opens it" {
  var stripe = sample()
  stripe.seal(0)
  expect stripe.spend(4)
  stripe.seal(1)
  stripe.renew(sample())
  expect not stripe.spend(0) and stripe.net == 4 and stripe.bounds() is none

  stripe.renew(Stripe.new(2, Allowance { up: 1 }, Bounds { low: 0, high: 1 }))
  expect stripe.spend(1) and stripe.net == 1
}

test "a stripe can't join a round that was sealed before its offer came" {
  var stripe = Stripe.unused(0)
  stripe.seal(1)
  stripe.renew(sample())
  expect not stripe.spend(1)
}
