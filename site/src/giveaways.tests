// Every character in these Unicode categories.
fn characters_in(categories: [Str]) -> List<Char> {
  ranges = categories.flat_map(name => unicode.category_ranges(name) else panic("it's a category"))
  var found = List<Char>()
  for range in ranges.chunks(2) {
    for code in range[0]..=range[1] {
      found.push(Char.of(u32(code)) else panic("it's a character"))
    }
  }

  found
}

fn found_in(draft: Str) -> Giveaway? { find_giveaway(draft, "Ann Lee", "1") }

test "any punctuation, symbol or space may be around or between the words" {
  // A phone puts this invisible mark after many emoji.
  emoji_mark = each("", "\u{fe0f}")
  for c in characters_in(["P", "S", "Z", "Cc", "Cf"]) {
    gap = "{c}{emoji_mark}"
    expect found_in("Yours{gap}Ann{gap}Lee{gap}today") == :name
    expect found_in("At{gap}lot {gap} 1{gap}today") == :lot
  }
}

test "any letter or digit makes it a longer word or number" {
  for c in characters_in(["Lu", "Ll", "N"]) {
    expect found_in("{c}Ann Lee, Ann Lee{c}, Ann{c}Lee, {c}lot 1, lot 1{c}") is none
  }
}

test "an accent counts, however it was typed" {
  name = each("José O'Neil", "Jose\u{301} O’Neil")
  expect find_giveaway(each("—JOSÉ O’NEIL", "jose\u{301} o'neil"), name, "") == :name
  expect found_in(each("Ann Leé", "Ann Lee\u{301}", "Ann Lee\u{329}")) is none
}

test "a name or a lot that has no words is never found" {
  nothing = each("-", "—", "?")
  expect find_giveaway(each("", "It rains a lot."), nothing, nothing) is none
}
