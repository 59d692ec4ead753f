// Chooses what the report shows of an audit. Recent receipts are still compared with older ones, or
// a receipt that was settled could be paid again.

import ./audit { Audit, Notice }
import ./code { Code }
import ./duplicates { Group, is_member, is_rising }
import ./near_matches { NearMatch }

// All that the report shows. Receipts are named by their positions in the audit's claims, so that
// each keeps its number in the table.
pub data Recent {
  message_count: Size,
  claims: List<Size>,
  groups: List<RecentGroup>,
  notices: List<RecentNotice>,
  near: List<NearMatch>,
}

// A group with only its recent duplicates. `copy_count` includes the original and the older ones.
pub data RecentGroup { original: Size, duplicates: List<Size>, copy_count: Size }

// The notice `at` a position in the audit, and the number of the message that it's the same as.
pub data RecentNotice { at: Size, same_as: Size? }

pub fn Recent.duplicate_count(self) -> Int { @groups.sum(group => group.duplicates.size) }

pub fn Recent.to_check_count(self) -> Int { @notices.size + @near.size }

spec fn is_recent_part(shown: RecentGroup, group: Group, audit: Audit) -> Bool {
  shown.original == group.original
    and shown.duplicates == group.duplicates.filter(at => audit.is_recent_row(at))
    and shown.copy_count == group.duplicates.size + 1
}

pub fn select(audit: Audit) -> Recent {
  // The table has every recent receipt, once and in order, and no other.
  claim every at, found in audit.claims {
    result.claims.has(at) == found.submission.is_recent(audit.since)
  }

  claim is_rising(result.claims) and every at in result.claims { at < audit.claims.size }

  // A group is shown exactly when it has a recent duplicate, and without its older ones.
  claim every shown in result.groups {
    any group in audit.groups() {
      is_recent_part(shown, group, audit) and any at in group.duplicates { audit.is_recent_row(at) }
    }
  }

  claim every group in audit.groups() {
    if any at in group.duplicates { audit.is_recent_row(at) } {
      any shown in result.groups { is_recent_part(shown, group, audit) }
    }
  }

  // However old one copy of a receipt is, a recent copy is grouped with it, and that group is
  // shown.
  claim every a in 0..audit.claims.size {
    every b in 0..audit.claims.size {
      if a != b
          and audit.is_recent_row(a)
          and audit.claims[a].receipt.identity() == audit.claims[b].receipt.identity() {
        any group in audit.groups() {
          is_member(group, a)
            and is_member(group, b)
            and any shown in result.groups { is_recent_part(shown, group, audit) }
        }
      }
    }
  }

  // What's to be checked is each recent problem, and each near match.
  claim are_recent_notices(result.notices, audit.notices, audit)
  claim result.near == audit.near_matches(audit.groups())

  groups = audit.groups()
  Recent {
    message_count: audit.message_count - audit.older_count,
    claims: List.filled_by(audit.claims.size, at => Size(at)).filter(at => audit.is_recent_row(at)),
    groups: groups.filter_map(group => recent_part(group, audit)),
    notices: recent_notices(audit),
    near: audit.near_matches(groups),
  }
}

fn recent_part(group: Group, audit: Audit) -> RecentGroup? {
  recent = group.duplicates.filter(at => audit.is_recent_row(at))
  if recent.is_empty() { return none }

  RecentGroup {
    original: group.original,
    duplicates: recent,
    copy_count: group.duplicates.size + 1,
  }
}

// Whether `shown` has each of `notices` that's recent, once and in order, and no other.
spec fn are_recent_notices(shown: [RecentNotice], notices: [Notice], audit: Audit) -> Bool {
  shown.size == notices.count(notice => notice.submission.is_recent(audit.since))
    and (every i in 1..shown.size { shown[i - 1].at < shown[i].at })
    and every entry in shown {
      entry.at < notices.size and notices[entry.at].submission.is_recent(audit.since)
    }
}

fn recent_notices(audit: Audit) -> List<RecentNotice> {
  claim are_recent_notices(result, audit.notices, audit)

  if not audit.notices.any(notice => notice.submission.is_recent(audit.since)) { return [] }

  // An older notice isn't shown, but a recent one still says if it's the same.
  same_as = first_with_same_code(audit.notices)
  var shown = List<RecentNotice>()
  for at, notice in audit.notices {
    if notice.submission.is_recent(audit.since) {
      shown.push(RecentNotice { at, same_as: same_as[at] })
    }
  }

  shown
}

// Returns for each notice the message of the highest one above it that has its code.
fn first_with_same_code(notices: [Notice]) -> List<Size?> {
  var first_messages = Map<Code, Size>(), same_as: Size? = none
  notices.map(notice => {
    item_code = try notice.problem.code()

    // One passage's rejected receipts aren't repeats of each other.
    if not notice.problem.continues_passage() { same_as = first_messages.get(item_code) }
    if same_as is none { first_messages[item_code] = notice.submission.number }

    same_as
  })
}
