// Spots words in a draft that would tell the neighbors, and later the owner, who wrote it.
import unicode

pub type Giveaway = name | lot

pub fn find_giveaway(draft: Str, name: Str, lot: Str) -> Giveaway? {
  text = spaced_words(draft)

  // A first name alone is too often an ordinary word, such as Will or May.
  if mentions(text, name) { return :name }
  if not lot.is_blank() and mentions(text, "lot {lot}") { return :lot }
  none
}

fn mentions(text: Str, phrase: Str) -> Bool { text.contains(spaced_words(phrase)) }

// Puts one space before and after each word, in place of any punctuation.
fn spaced_words(text: Str) -> Text {
  var spaced = ""
  for c in unicode.lower(text).chars {
    if ".,;:!?#()'’\"-".contains("{c}") { spaced.push(' ') } else { spaced.push_char(c) }
  }

  " {spaced.words().list().join(" ")} "
}

test "a writer's name or lot is found however it's punctuated, but not inside another word" {
  expect find_giveaway("Ask ANN REYES.", "Ann Reyes", "14") == :name
  expect find_giveaway("Behind Lot #14, the drain\nis blocked.", "Ann Reyes", "14") == :lot
  expect find_giveaway("Joann Reyes at lot 140 is one of 14.", "Ann Reyes", "14") is none
  expect find_giveaway("It rains a lot", "Ann Reyes", "") is none
}
