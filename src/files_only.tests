import server/scenarios { CommandResult }
import ./audit { Audit, audit_of, stored }
import ./drawn_entries
import ./main { run_entered, with_tool }
import ./sample_mail {
  attached, cab, entered_file, feb, jan, lunch, mail, multipart, note, pdf, submission, terms,
  terms_row, text_part, with_boundary,
}

fn above_terms(part: Text, boundary: Str = "b") -> Text { with_boundary(boundary, [part, terms]) }

fn unread_cab_claim() -> Text {
  text = text_part("You paid $31.00\n", has_charset: false)
  submission(mail("bob@example.com", "Cab", above_terms(text)), jan(6))
}

test "a message whose files are all set aside has no receipt found" with scenarios {
  charged = text_part("We charged your card $90.00\n", has_charset: false)
  stay = mail("desk@inn.example", "Your stay", above_terms(charged, "c"))
  scan = pdf("%PDF-1.4 folio\n", "scan.pdf")
  with_stay = multipart([text_part("Attached.\n"), attached(stay)])
  with_scan = multipart([text_part("Attached.\n"), terms, scan])
  input = submission(mail("ann@example.com", "Lunch", above_terms(lunch.part())), jan(5))
    + unread_cab_claim()
    + submission(mail("cy@example.com", "Hotel", with_stay), jan(7))
    + submission(mail("di@example.com", "Trip", with_scan), jan(8))
  with_tool(() => {
    expect run_entered(terms_row, input) == CommandResult {
      exit_code: 3,
      stdout: """
        #  Message  Employee         Vendor       Date        Total  Number  Flag
        1        1  ann@example.com  Corner Cafe  2027-01-04  12.50  R-1001

        To check by hand:
          message 2, 2027-01-06 09:00:00 UTC: no receipt found [x4fe865935d95]
            submitted by bob@example.com, "Cab"
          message 3, 2027-01-07 09:00:00 UTC: no receipt found [xc72c7b952246]
            submitted by cy@example.com, "Hotel"
            > attachment 1: message from desk@inn.example, "Your stay"
          message 4, 2027-01-08 09:00:00 UTC: not searched: can't read application/pdf [x6e2b14f56ccf]
            submitted by di@example.com, "Trip"
            > attachment 2: file "scan.pdf"

        4 messages, 1 receipt, 0 duplicates, 3 to check by hand, 4 set aside

        """,
    }
  })
}

test "a message whose files are set aside can be entered or set aside itself" with scenarios {
  rows = terms_row + "x4fe865935d95,City Cabs,2027-01-04,31.00,77\nx5a4d2b241f29,none,,,\n"
  input = unread_cab_claim()
    + submission(mail("eve@example.com", "Hello", above_terms(note)), feb(2))
    + submission(mail("ann@example.com", "Cab", cab.part()), feb(3))
  with_tool(() => {
    expect run_entered(rows, input, "--since 2027-02-01") == CommandResult {
      exit_code: 1,
      stdout: """
        #  Message  Employee         Vendor     Date        Total  Number  Flag
        2        3  ann@example.com  City Cabs  2027-01-04  31.00  77      DUPLICATE of #1

        Claimed 2 times: City Cabs, 2027-01-04, 31.00, number 77
          original #1: message 1, 2027-01-06 09:00:00 UTC
            submitted by bob@example.com, "Cab"
          duplicate #2: message 3, 2027-02-03 09:00:00 UTC
            submitted by ann@example.com, "Cab"

        2 messages, 1 receipt, 1 duplicate, 0 to check by hand, 2 set aside, 1 older message

        """,
    }
  })
}

fn is_in_file(place: Place) -> Bool { place.steps().any(step => step is :file(_, _)) }

// The depth of each `no receipt found` entry that's a whole message's.
fn depths_without_receipt(audit: Audit) -> List<Int> {
  audit.notices
    .filter(notice => notice.problem is :no_receipt(_) and not is_in_file(notice.place))
    .map(notice => notice.place.steps().size)
}

test "with every file set aside, the messages to check are those of mail with no files" (
  message: drawn_entries.Message,
) {
  var file = entered_file("")
  in_full = audit_of([stored(message.text())])
  for notice in in_full.notices {
    if is_in_file(notice.place) { file.add("{notice.problem.code() else ""},none,,,\n") }
  }

  // A file with a receipt that was read can't be set aside.
  if in_full.claims.any(found => is_in_file(found.place)) { return }

  rows = Entered.parse(file, :month_first)
  expect depths_without_receipt(audit_of([stored(message.text())], rows))
    == depths_without_receipt(audit_of([stored(message.without_files().text())]))
}
