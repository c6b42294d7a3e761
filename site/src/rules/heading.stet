// Checks a table's headings. Reports also give the wall that's left, or a depth in millimeters, and
// either would pass for a loss. So a heading may have only words that are known to be harmless.

const numbering_words: List<Text> = ["no", "nr", "number"]
const loss_words: List<Text> = ["loss", "depth", "wear", "percent", "wall", "metal", "max", "in"]

// The cells are in lower case.
pub fn names_row_tube_and_loss(cells: [Text]) -> Bool {
  [row, tube, loss] = cells else return false
  names_a_number(row, ["row"])
    and names_a_number(tube, ["tube", "col", "column"])
    and names_a_loss(loss)
}

fn names_a_number(heading: Str, names: [Str]) -> Bool {
  [name] = words_of(heading).filter(word => not numbering_words.has(word)) else return false
  names.has(name)
}

fn names_a_loss(heading: Str) -> Bool {
  words = words_of(heading)
  is_share = words.has("percent") and (words.has("depth") or words.has("wear"))

  // A number is the inspection's date, and "in" with nothing after it means inches.
  (words.has("loss") or is_share)
    and words.all(word => loss_words.has(word) or word.to_int() is not none)
    and words.last() != "in"
}

fn words_of(heading: Str) -> List<Text> {
  var spaced = heading.replace("%", " percent ")
  for mark in ["(", ")", "[", "]", ".", ",", "#", "_", "-"] { spaced = spaced.replace(mark, " ") }
  spaced.words().list().map(word => "{word}")
}
