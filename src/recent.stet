// Chooses what the report shows of an audit. Recent receipts are still compared with older ones, or
// a receipt that was settled could be paid again.

import ./audit { Audit }
import ./duplicates { Group, is_member, is_rising }
import ./near_matches { NearMatch }

// Positions are those in the audit's claims, so every row keeps its number.
pub data Recent {
  rows: List<Size>,
  groups: List<Group>,  // those with a recent duplicate, which still have all their copies
  duplicate_count: Size,
  notice_count: Size,
  near: List<NearMatch>,
}

pub fn select(audited: Audit) -> Recent {
  // The table has every recent receipt, once and in order, and no other.
  claim every at, found in audited.claims {
    result.rows.has(at) == found.submission.is_recent(audited.since)
  }

  claim is_rising(result.rows) and every at in result.rows { at < audited.claims.size }

  // A group is shown exactly when it has a recent duplicate.
  claim every group: Group {
    result.groups.has(group)
      == (audited.groups().has(group) and any at in group.duplicates { audited.is_recent_row(at) })
  }

  // However old one copy of a receipt is, a recent copy isn't shown without it.
  claim every a in 0..audited.claims.size {
    every b in 0..audited.claims.size {
      if a != b
          and audited.is_recent_row(a)
          and audited.claims[a].receipt.identity() == audited.claims[b].receipt.identity() {
        any group in result.groups { is_member(group, a) and is_member(group, b) }
      }
    }
  }

  // What's to be checked is each recent problem, and each near match.
  claim result.notice_count
    == audited.notices.count(notice => notice.submission.is_recent(audited.since))
  claim result.near == audited.near_matches(audited.groups())

  groups = audited.groups()
  Recent {
    rows: List
      .filled_by(audited.claims.size, at => Size(at))
      .filter(at => audited.is_recent_row(at)),
    groups: groups.filter(group => group.duplicates.any(at => audited.is_recent_row(at))),
    duplicate_count: groups.sum(group => group.duplicates.count(at => audited.is_recent_row(at))),
    notice_count: audited.notices.count(notice => notice.submission.is_recent(audited.since)),
    near: audited.near_matches(groups),
  }
}

pub fn Recent.to_check_count(self) -> Int { @notice_count + @near.size }
