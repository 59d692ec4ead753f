// Reads a printed report back into its parts.

// A copy in a group, or an entry on the hand list, is its first line and then its chain.
pub data Printed {
  rows: List<List<Text>> = [],  // the table's cells, without its heading
  groups: List<PrintedGroup> = [],
  entries: List<Text> = [],
  summary: Text = "",
}

pub data PrintedGroup { title: Text, copies: List<Text> }

fn cells_of(line: Str) -> List<Text> {
  line.split_text("  ").map(cell => copy cell.trim()).filter(cell => not cell.is_empty())
}

// Joins each line to the chain that's indented below it.
fn with_chains(lines: [Str]) -> List<Text> {
  var joined = List<Text>()
  for line in lines {
    if not line.starts_with("    ") { joined.push("") }
    joined[joined.size - 1].add("{line}\n")
  }

  joined
}

pub fn read_back(report: Str) -> Printed {
  sections = report.split_text("\n\n")
  last = sections[sections.size - 1]
  expect last.ends_with("\n")

  var printed = Printed { summary: last.trim_suffix("\n") }
  for at, section in sections[..sections.size - 1] {
    lines = section.lines()
    if lines[0].starts_with("Claimed") {
      printed.groups.push(PrintedGroup { title: lines[0], copies: with_chains(lines[1..]) })
    } else if lines[0] == "To check by hand:" {
      printed.entries = with_chains(lines[1..])
    } else {
      expect at == 0 and lines[0].contains("#  Message")
      printed.rows = lines[1..].map(line => cells_of(line))
    }
  }

  printed
}

// What follows the reason in each entry that has a code.
pub fn Printed.tags(self) -> List<Text> {
  @entries.filter_map(entry => entry.cut('\n').0.cut_text(" [").1.map(rest => "[{rest}"))
}
