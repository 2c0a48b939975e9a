// Why the search can judge swaps by the shares that it remembers.
part of search

// `remembered` has these shares for these pairs' primers.
spec fn remembers(remembered: [Shares], pairs: [Size], shares: [Shares]) -> Bool {
  shares.size == 2 * pairs.size and every at, pair in pairs {
    2 * pair + 1 < remembered.size
      and identical(remembered[2 * pair], shares[2 * at])
      and identical(remembered[2 * pair + 1], shares[2 * at + 1])
  }
}

spec fn Search.knows(self, tube: Int, strands: Strands) -> Bool {
  solved(strands, members(@plan.tube_of, tube)) is some(shares)
    and remembers(@shares, members(@plan.tube_of, tube), shares)
}

// The shares that are remembered are those that solving the plan's tubes would give.
spec fn Search.is_current(self, strands: Strands) -> Bool {
  @shares.size == 2 * @plan.tube_of.size
    and every tube in 0..@plan.tube_count { @knows(tube, strands) }
}

spec fn is_no_weaker(now: [Shares], before: [Shares]) -> Bool {
  every least: Int {
    if all_reach(before, least) { all_reach(now, least) }
  }
}

// Each primer is in one of the tubes, so the weakest share that's remembered is the plan's weakest.
proof fn remembers_the_weakest(search: Search, strands: Strands) {
  require search.is_current(strands)
  claim every least: Int {
    reaches(search.plan, strands, least) == all_reach(search.shares, least)
  }

  prove every least: Int {
    if reaches(search.plan, strands, least) { all_reach(search.shares, least) }
  } by {
    prove every primer in 0..search.shares.size { all_reach([search.shares[primer]], least) } by {
      spec tube = search.plan.tube_of[primer / 2]
      spec pairs = members(search.plan.tube_of, tube)
      prove search.knows(tube, strands)
      prove pairs.has(primer / 2)
      if pairs.find_where(pair => pair == primer / 2) is some(at)
          and solved(strands, pairs) is some(shares) {
        prove identical(search.shares[primer], shares[2 * at + primer % 2])
      }
    }
  }
}

// What every swap keeps. Parting dimers trades the rule about the weakest for the slack.
spec fn Search.is_no_worse(self, before: Search) -> Bool {
  identical(@parting?.terms, before.parting?.terms)
    and if @parting is some(parting) {
      parting.terms.dimers.count(@plan.tube_of) <= parting.terms.dimers.count(before.plan.tube_of)
        and if parting.terms.covers(before.shares) { parting.terms.covers(@shares) }
    } else {
      is_no_weaker(@shares, before.shares)
    }
}

proof fn remembers_each(search: Search, strands: Strands) {
  require search.is_current(strands)
  claim every primer, each in search.shares {
    identical(parting.shares_under(search.plan.tube_of, strands, primer), some(each))
  }
}
