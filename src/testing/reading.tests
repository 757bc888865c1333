// Reads back what the program prints, shows or holds.
import ../night { Night }

// Returns the words in each row of the table that begins with this title, or no rows if it's
// absent.
pub fn table_rows(text: Str, title: Str) -> List<List<Text>> {
  table = text.split_text("\n\n").first_where(part => part.starts_with(title)) else return []
  table.lines()[1..].map(line => line.words().map(word => Text(word)))
}

// Whether a line of the screen is these words, however they're spaced.
pub fn has_line(screen: Str, words: Str) -> Bool {
  screen.lines().any(line => line.words().list().join(" ") == words)
}

// Returns all but the spaces, in an order that wrapping doesn't change.
pub fn sorted_marks(text: Str) -> List<Char> { text.words().list().join("").char_list().sorted() }

pub fn experiment_names(queue: Night) -> List<Text> {
  queue.samples.flat_map(sample => sample.experiments.map(item => item.name)).sorted()
}

pub fn item_names(queue: Night) -> List<Text> {
  queue.samples.map(sample => sample.name) + experiment_names(queue)
}
