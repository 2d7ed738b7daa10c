// Asks for the report, and picks parts out of it.
import server/scenarios { close }
import ./machine { send }

pub fn whole_report() -> Text {
  report = send("reporter", "REPORT\n")
  close("reporter")
  report
}

// Returns the named field from the report's line that begins with `subject`.
pub fn reported(subject: Str, field: Str) -> Text {
  report = whole_report()
  line = report.lines().first_where(line => line.starts_with("{subject} ")) else return "no line"
  line.words().filter_map(word => word.strip_prefix("{field}=")).first() else "no field"
}

pub fn tally_of(subject: Str) -> List<Text> {
  ["waits", "avoided", "late", "wrong"].map(field => reported(subject, field))
}

// The report's line just before TOTAL.
pub fn link_line() -> Text {
  report = whole_report()
  [.., line, total] = report.lines() else return "no line"
  expect total.starts_with("TOTAL ")
  line
}
