// Lays out one section of the report.
import unicode { Align }

pub type Row = List<Text>

// Writes a title, a table and then each footnote on its own line. Cells and footnotes may have
// names from the files, since their control characters are made harmless. A title is written as it
// is.
pub fn section(
  title: Str,
  take header: Row,
  alignments: [Align],
  take rows: List<Row>,
  footnotes: [Text] = [],
) -> Text {
  // As a table of one column, the footnotes spell a name just as the cells above them do.
  below = unicode.format_table(footnotes.map(line => List.filled(1, line)), [])
  if rows.is_empty() { return "{title}: none\n{below}" }
  rows.insert(0, header)
  "{title}\n{unicode.format_table(rows, alignments)}{below}"
}
