// Chooses what the report shows of an audit. Recent receipts are still compared with older ones, or
// a receipt that was settled could be paid again.

import ./audit { Audit }
import ./duplicates { Group }
import ./near_matches { NearMatch }

// Positions are those in the audit's claims, so every row keeps its number.
pub data Recent {
  rows: List<Size>,
  groups: List<Group>,  // those with a recent duplicate, which still have all their copies
  duplicate_count: Size,
  notice_count: Size,
  near: List<NearMatch>,
}

pub fn select(audited: Audit) -> Recent {
  groups = audited.groups()
  Recent {
    rows: List
      .filled_by(audited.claims.size, at => Size(at))
      .filter(at => audited.is_recent_row(at)),
    groups: groups.filter(group => group.duplicates.any(at => audited.is_recent_row(at))),
    duplicate_count: groups.sum(group => group.duplicates.count(at => audited.is_recent_row(at))),
    notice_count: audited.notices.count(notice => notice.submission.is_recent(audited.since)),
    near: audited.near_matches(groups),
  }
}

pub fn Recent.to_check_count(self) -> Int { @notice_count + @near.size }
