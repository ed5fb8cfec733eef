fn kept() -> Reserve {
  var reserve = Reserve.new()
  reserve.note_run_out()
  reserve
}

test "shares are whole until an allowance runs out, and again after a milestone" {
  expect Reserve.new().share(0.5) == 0.5 and not Reserve.new().can_renew(100, 100)
  var reserve = kept()
  expect reserve.share(0.5) == 0.25
  reserve.note_milestone()
  expect reserve.share(0.5) == 0.5
}

test "a reserve is kept until a gather finds that the total has come over a quarter of the way" {
  var reserve = kept()
  reserve.note_gather(from: 0, to: 25, to_go: 75)
  expect reserve.is_kept
  reserve.note_gather(from: 0, to: 26, to_go: 74)
  expect not reserve.is_kept
}

test "a reserve renews allowances while over a quarter of the distance is undealt" {
  expect kept().can_renew(undealt: 26, distance: 100)
  expect not kept().can_renew(undealt: 25, distance: 100)
}
