// Spots words in a draft that would tell the neighbors, and later the owner, who wrote it.
import unicode

pub type Giveaway = name | lot

pub fn find_giveaway(draft: Str, name: Str, lot: Str) -> Giveaway? {
  (text, name_words, lot_words) = (" {plain_words(draft)} ", plain_words(name), plain_words(lot))

  // A first name alone is too often an ordinary word, such as Will or May.
  if not name_words.is_empty() and text.contains(" {name_words} ") { return :name }
  if not lot_words.is_empty() and text.contains(" lot {lot_words} ") { return :lot }
  none
}

// Just the words and numbers, in lower case and with one space between them.
fn plain_words(text: Str) -> Text {
  var spaced = "", is_in_word = false
  for c in unicode.name_key(text).chars {
    is_in_word = not unicode.is_default_ignorable(c) and match unicode.category(c) {
      :nonspacing_mark | :spacing_mark => is_in_word  // An accent belongs to what it follows.
      :decimal_number | :letter_number | :other_number => true
      else => unicode.is_letter(c)
    }

    if is_in_word { spaced.push_char(c) } else { spaced.push(' ') }
  }

  spaced.words().list().join(" ")
}

test "a writer's name or lot is found however it's punctuated, but not inside another word" {
  expect find_giveaway("Ask ANN REYES.", "Ann Reyes", "14") == :name
  expect find_giveaway("Behind Lot #14, the drain\nis blocked.", "Ann Reyes", "14") == :lot
  expect find_giveaway("Joann Reyes at lot 140 is one of 14.", "Ann Reyes", "14") is none
  expect find_giveaway("It rains a lot", "Ann Reyes", "") is none
}
