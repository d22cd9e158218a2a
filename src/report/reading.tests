// How the report's tests get a report, and pick out its sections.
import ../leave/files
import ../leave/overview { Overview }
import ../report { render }

pub fn report_from(scheme_json: Str, plan_json: Str) -> Text {
  scheme = files.read_scheme(scheme_json)
  plan = files.read_plan(plan_json, scheme)
  render(scheme, plan, Overview(scheme, plan))
}

// These are in the order that the report has to give them.
pub type Section = balance | refusals | gaps | expiries | notices | income | stretching

pub fn section_count(report: Str) -> Int { report.split_text("\n\n").size }

// Returns a section's lines, with a | for each run of spaces between two cells.
pub fn shown(report: Str, section: Section) -> List<Text> {
  text = report.split_text("\n\n").get(Int(section)) else panic("a section is missing")
  text.lines().map(
    line => line.split_text("  ").map(cell => cell.trim()).filter(cell => cell != "").join("|")
  )
}
