// A table in plain text, as the run sheet and a proposal's page have.
import unicode
import extra/prompt/tables

pub data Table { rows: List<List<Text>>, align: List<unicode.Align> }

// A table that's too wide has its widest cells wrapped, so that its columns still line up.
pub fn Table.to_text(self, width: Size?) -> Text {
  text = unicode.format_table(@rows, @align)
  limit = width else return text
  if text.lines().all(line => unicode.display_width(line) <= limit) { return text }
  tables.render(@rows, tables.Options {
    border: :borderless,
    align: @align,
    width: limit,
    has_header: false,
  })
}
