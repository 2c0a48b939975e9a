// What the search is after when it parts dimers, and what it may give up for that.
import ./dimers { Dimers }
import ./tube { Shares, per_mille }

// In tenths of a percent, as shares are reported.
pub type Slack = Int where 0 <= it <= 1000

// A share can only change by whole tenths, so this is the most of them that fit in `points`.
pub fn slack_of(points: F64) -> Slack {
  var slack: Slack = 0
  while slack < 1000 and F64(slack + 1) / 10.0 <= points { slack += 1 }
  slack
}

pub data Parting {
  dimers: Dimers,
  usual: List<Shares>,  // of each pair's two primers, in the division that it begins with
  slack: Slack,
}

// Whether these pairs' primers may have these shares.
pub fn Parting.allows(self, pairs: [Size], shares: [Shares]) -> Bool {
  for at, now in shares {
    usual = @usual[2 * pairs[at / 2] + at % 2]
    if per_mille(usual.bound) - per_mille(now.bound) > @slack { return false }
    if per_mille(now.stuck) - per_mille(usual.stuck) > @slack { return false }
  }

  true
}

test "a slack holds the tenths that fit in it" {
  more_digits = each("", "5", "99999")
  for tenths in 0..=1000 {
    written = "{tenths / 10}.{tenths % 10}{more_digits}"
    expect written.to_float() is some(points) and slack_of(points) == tenths
  }
}
