fn at(seconds: Int) -> Moment { Moment.from_seconds(seconds) }

fn spell(since: Int, last: Int, shed: Size) -> Spell {
  Spell { since: at(since), last: at(last), shed }
}

fn gap_at(seconds: Int) -> Gap {
  Gap { reason: :over_share, count: 2, first: at(seconds), last: at(seconds + 1), worst: :info }
}

test "a spell lasts until a minute passes with nothing shed" {
  expect after_gap(none, gap_at(100)) == spell(100, 101, 2)
  expect after_gap(spell(90, 100, 5), gap_at(160)) == spell(90, 161, 7)
  expect after_gap(spell(90, 100, 5), gap_at(161)) == spell(161, 162, 2)
  expect after_gap(spell(90, 100, 5), gap_at(10)) == spell(10, 11, 2)
}

test "customers are ranked by all of their sites together" {
  spells: List<(SiteId, Spell)> = [
    (("bob", "shop"), spell(1, 2, 6)),
    (("ann", "blog"), spell(1, 5, 3)),
    (("ann", "shop"), spell(2, 4, 4)),
  ]
  expect summarize(spells) == [
    Summary { customer: "ann", site_count: 2, loudest: "shop", total: spell(1, 5, 7) },
    Summary { customer: "bob", site_count: 1, loudest: "shop", total: spell(1, 2, 6) },
  ]
}
