// What the search is after when it parts dimers, and what it may give up for that.
import ./dimers { Dimers }
import ./numbering { primer_in_panel }
import ./plan { are_alike, members, same_members }
import ./strands { Strands }
import ./tube { Shares, costs_at_most, per_mille, solved }

// In tenths of a percent, as shares are reported.
pub type Slack = Int where 0 <= it <= 1000

// A share can only change by whole tenths, so this is the most of them that fit in `points`.
pub fn slack_of(points: F64) -> Slack {
  var slack: Slack = 0
  while slack < 1000 and F64(slack + 1) / 10.0 <= points { slack += 1 }
  slack
}

// Which dimers count, and what parting them may cost.
pub data Terms {
  dimers: Dimers,
  usual: List<Shares>,  // of each pair's two primers, in the division that it begins with
  slack: Slack,
}

// Whether these pairs' primers may have these shares.
pub fn Terms.allows(self, pairs: [Size], shares: [Shares]) -> Bool {
  claim result == @covers_these(pairs, shares)

  for at, now in shares {
    usual = @usual[primer_in_panel(pairs, at)]
    if per_mille(usual.bound) - per_mille(now.bound) > @slack { return false }
    if per_mille(now.stuck) - per_mille(usual.stuck) > @slack { return false }
  }

  true
}

pub spec fn Terms.covers_one(self, primer: Int, now: Shares) -> Bool {
  @usual.get(primer) is some(usual) and costs_at_most(usual, now, @slack)
}

pub spec fn Terms.covers_these(self, pairs: [Size], shares: [Shares]) -> Bool {
  every at, now in shares {
    pairs.get(at / 2) is some(pair) and @covers_one(2 * pair + at % 2, now)
  }
}

pub spec fn Terms.covers(self, shares: [Shares]) -> Bool {
  every primer, now in shares { @covers_one(primer, now) }
}

// The shares that solving its whole tube gives a primer.
pub spec fn shares_under(tube_of: [Size], strands: Strands, primer: Int) -> Shares? {
  pairs = members(tube_of, try tube_of.get(primer / 2))
  at = try pairs.find_where(pair => pair == primer / 2)
  (try solved(strands, pairs)).get(2 * at + primer % 2)
}

// Going from one division to the other costs no primer more than the slack.
pub spec fn stays_within(before: [Size], after: [Size], strands: Strands, slack: Int) -> Bool {
  every primer in 0..2 * before.size {
    shares_under(before, strands, primer) is some(was)
      and shares_under(after, strands, primer) is some(now)
      and costs_at_most(was, now, slack)
  }
}

pub proof fn shares_alike(a: [Size], b: [Size], strands: Strands) {
  require are_alike(a, b)
  claim every primer in 0..2 * a.size {
    identical(shares_under(a, strands, primer), shares_under(b, strands, primer))
  } by {
    same_members(a, a[primer / 2], b, b[primer / 2])
  }
}

test "a slack holds the tenths that fit in it" {
  more_digits = each("", "5", "99999")
  for tenths in 0..=1000 {
    written = "{tenths / 10}.{tenths % 10}{more_digits}"
    expect written.to_float() is some(points) and slack_of(points) == tenths
  }
}
