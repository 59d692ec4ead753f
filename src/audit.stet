// Collects what each submission holds, and groups the receipts that were claimed more than once.

import time
import ./duplicates { Group, comes_first, is_member, is_rising }
import ./entered { Entered }
import ./files_only
import ./finding { Finding, Problem, read_in }
import ./near_matches { NearMatch, are_alike, differ_only_in }
import ./place { Place }
import ./receipt { Receipt }
import ./search
import ./submissions { Opened, Submission }

pub data Claim { submission: Frozen<Submission>, place: Place, receipt: Receipt, is_entered: Bool }
pub data Notice { submission: Frozen<Submission>, place: Place, problem: Problem }

// Both lists are in the mailbox's order. They include what older submissions hold, since that
// decides the rows' numbers, and a recent claim may repeat it.
pub type Audit {
  pub readonly since: time.Date?,
  pub readonly message_count: Size = 0,
  pub readonly older_count: Size = 0,
  pub readonly claims: List<Claim> = [],
  pub readonly notices: List<Notice> = [],
  pub readonly set_aside_count: Size = 0,  // only those in recent submissions
}

pub fn Audit.new(since: time.Date? = none) -> Audit { Audit { since } }

pub fn Audit.is_recent_row(self, at: Size) -> Bool { @claims[at].submission.is_recent(@since) }

// Searches the mailbox's next message, and keeps what it holds.
pub fn Audit.add(edit self, message: Opened, settings: search.Settings, entered: Entered) {
  claim @message_count == old @message_count + 1

  // Every receipt and problem is kept, once, unless a row takes its place. Nothing is made up or
  // lost. It's credited to the message's employee, and at the message's time.
  spec searched = search.search(message.stripped, message.place, settings)
  spec due = files_only.add_items(searched, entered) + message.damage()
  spec credited = Frozen.of(Submission {
    number: old @message_count + 1,
    employee: message.employee,
    timing: message.timing,
  })

  claim @claims == old @claims + receipts_in(due, searched.findings, credited, entered)
  claim @notices == old @notices + problems_in(due, credited, entered)

  // An older submission is counted, and what it has set aside isn't.
  claim @since == old @since
  claim if credited.is_recent(@since) {
    @older_count == old @older_count
      and @set_aside_count
        == old @set_aside_count + due.count(finding => is_set_aside(finding, entered))
  } else {
    @older_count == old @older_count + 1 and @set_aside_count == old @set_aside_count
  }

  // Whatever the rows are, they don't remove or change a receipt that was read from the mail.
  claim @claims.filter(kept => not kept.is_entered)
    == (old @claims).filter(kept => not kept.is_entered)
      + read_receipts_in(searched.findings, credited)

  @message_count += 1
  submission = Frozen.of(Submission {
    number: @message_count,
    employee: message.employee,
    timing: message.timing,
  })

  is_recent = submission.is_recent(@since)
  if not is_recent { @older_count += 1 }

  found = search.search(message.stripped, message.place, settings)
  findings = files_only.add_items(found, entered) + message.damage()
  listed = entered.listed_for(findings, found.findings)
  for at, finding in findings {
    invariant @claims
      == old @claims + receipts_in(findings[..at], found.findings, submission, entered)
    invariant @notices == old @notices + problems_in(findings[..at], submission, entered)
    invariant @set_aside_count
      == old @set_aside_count
        + if is_recent { findings[..at].count(done => is_set_aside(done, entered)) } else { 0 }

    match finding.outcome {
      :receipt(receipt) =>
        @claims.push(Claim { submission, place: finding.place, receipt, is_entered: false })
      :problem(problem) => match entered.answer_for(problem) {
        none => @notices.push(Notice { submission, place: finding.place, problem })
        some(:set_aside) => if is_recent { @set_aside_count += 1 }
        some(:receipts(_)) => @claims.append(listed[at].map(receipt => Claim {
          submission,
          place: finding.place,
          receipt,
          is_entered: true,
        }))
      }
    }
  }

  proof entering_keeps_read_receipts(findings, found.findings, submission, entered)
}

// `findings` are some of those in a submission that was `searched`.
spec fn receipts_in(
  findings: [Finding],
  searched: [Finding],
  submission: Frozen<Submission>,
  entered: Entered,
) -> [Claim] {
  findings.flat_map(finding => match finding.outcome {
    :receipt(receipt) => [Claim { submission, place: finding.place, receipt, is_entered: false }]
    :problem(_) => entered.due_for(finding, searched)
      .map(receipt => Claim { submission, place: finding.place, receipt, is_entered: true })
  })
}

spec fn read_receipts_in(findings: [Finding], submission: Frozen<Submission>) -> [Claim] {
  read_in(findings)
    .map(((place, receipt)) => Claim { submission, place, receipt, is_entered: false })
}

proof fn entering_keeps_read_receipts(
  findings: [Finding],
  searched: [Finding],
  submission: Frozen<Submission>,
  entered: Entered,
) {
  claim receipts_in(findings, searched, submission, entered).filter(kept => not kept.is_entered)
    == read_receipts_in(findings, submission)

  if not findings.is_empty() {
    entering_keeps_read_receipts(findings[..findings.size - 1], searched, submission, entered)
  }
}

spec fn problems_in(
  findings: [Finding],
  submission: Frozen<Submission>,
  entered: Entered,
) -> [Notice] {
  findings.flat_map(finding => match finding.outcome {
    :problem(problem) if entered.answer_for(problem) is none => [
      Notice { submission, place: finding.place, problem },
    ]
    else => []
  })
}

spec fn is_set_aside(finding: Finding, entered: Entered) -> Bool {
  finding.outcome is :problem(problem) and entered.answer_for(problem) is some(:set_aside)
}

// Returns a group for each receipt that was claimed more than once.
pub fn Audit.groups(self) -> List<Group> {
  // Whatever is flagged is another copy of its original's receipt, and was submitted after it.
  claim every group in result {
    original = group.original
    original < @claims.size and not group.duplicates.is_empty() and every at in group.duplicates {
      at < @claims.size
        and at != original
        and @claims[at].receipt.identity() == @claims[original].receipt.identity()
        and comes_first(
          @claims[original].submission.timing,
          original,
          @claims[at].submission.timing,
          at,
        )
    }
  }

  // Any two copies of a receipt are in a group together, whoever sent them and wherever they sit.
  claim every a in 0..@claims.size {
    every b in 0..@claims.size {
      if a != b and @claims[a].receipt.identity() == @claims[b].receipt.identity() {
        any group in result { is_member(group, a) and is_member(group, b) }
      }
    }
  }

  // No receipt has two originals, and no copy is flagged twice.
  claim every a, group in result {
    is_rising(group.duplicates) and every b in 0..a {
      @claims[result[b].original].receipt.identity() != @claims[group.original].receipt.identity()
    }
  }

  duplicates.find_groups(@claims.map(found => duplicates.Entry {
    identity: found.receipt.identity(),
    timing: found.submission.timing,
  }))
}

pub spec fn is_flagged(at: Int, groups: [Group]) -> Bool {
  any group in groups {
    any other in group.duplicates { other == at }
  }
}

// Returns a near match for each recent receipt that's like a higher or an older one, unless
// `groups` flags it.
pub fn Audit.near_matches(self, groups: [Group]) -> List<NearMatch> {
  // Each names the highest such row that it's like, and the one field that differs.
  claim every near in result {
    near.at < @claims.size
      and near.like < @claims.size
      and @is_recent_row(near.at)
      and (near.like < near.at or not @is_recent_row(near.like))
      and not is_flagged(near.at, groups)
      and differ_only_in(
        @claims[near.like].receipt.likeness(),
        @claims[near.at].receipt.likeness(),
        near.difference,
      )
      and every other in 0..near.like {
        if other < near.at or not @is_recent_row(other) {
          not are_alike(@claims[other].receipt.likeness(), @claims[near.at].receipt.likeness())
        }
      }
  }

  // None is missed.
  claim every at in 0..@claims.size {
    every other in 0..@claims.size {
      if @is_recent_row(at)
          and (other < at or not @is_recent_row(other))
          and are_alike(@claims[other].receipt.likeness(), @claims[at].receipt.likeness()) {
        is_flagged(at, groups) or any near in result { near.at == at }
      }
    }
  }

  // They're in the table's order, and no receipt has two.
  claim every i in 1..result.size { result[i - 1].at < result[i].at }

  flagged = Set.of(groups.flat_map(group => group.duplicates))
  near_matches.find(
    @claims.map(found => found.receipt.likeness()),
    List.filled_by(@claims.size, at => flagged.has(at)),
    @claims.map(found => not found.submission.is_recent(@since)),
  )
}
