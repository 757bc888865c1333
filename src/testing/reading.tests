// Reads back what the program prints or shows.

// Returns the words in each row of the table that begins with this title, or no rows if it's
// absent.
pub fn table_rows(text: Str, title: Str) -> List<List<Text>> {
  table = text.split_text("\n\n").first_where(part => part.starts_with(title)) else return []
  table.lines()[1..].map(line => line.words().map(word => Text(word)))
}
