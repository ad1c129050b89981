import ./town { Town }

test "each request is met by its plan, and not by what it starts with" {
  request = each(Request.all)
  expect request.is_met(Ledger.of(Town.of(request.plan()).pieces))
  expect not request.is_met(Ledger.of(Town.of(request.given()).pieces))
}

test "no request could be met by a town as it really stands" {
  request = each(Request.all)
  expect not request.is_met(Ledger.of(request.plan(), viewpoint: :aside))
}

test "no earlier plan answers a later request" {
  for later in Request.all {
    for earlier in Request.all[..Int(later)] { expect not later.is_met(Ledger.of(earlier.plan())) }
  }
}
