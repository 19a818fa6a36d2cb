import ../helpers { above_acme }
import ../model { Drawn, Model }

test "an answer's effect on a holding is the same as if it were worked out afresh" (drawn: Drawn) {
  web = above_acme(Model(drawn).rows)
  for company, party in web.parties {
    for position, holding in party.holdings {
      if party.conflict is not none or holding.share.width().is_zero() { continue }
      middle = holding.share.low.value.plus(holding.share.high.value).times(fraction.of(1, 2))
      answered = with_answer(web, Stake { company, position }, middle)
      for owner, each in web.parties {
        if each.is_company() { continue }
        held = look_through.holdings_of(web, owner)
        expect in_target_after(answered, owner, held, company)
          == in_target(answered, look_through.holdings_of(answered, owner))
      }
    }
  }
}
