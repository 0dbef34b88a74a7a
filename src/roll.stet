// The roll says who each account belongs to, and which side of the table they sit on.
import unicode
import server/store

// A form shows the message that follows each `where`.
pub type Name = Text
  where not it.is_blank() and it.char_count() <= 80, "Enter a name of up to 80 characters."

// The first steward comes from the server's settings, and goes by this until they put in their
// name.
pub const placeholder_name = "Steward"

// The owner has no lot, so this may be empty.
pub type Lot = Text where it.char_count() <= 12, "Enter just the lot's number, such as 14 or 7B."

// People type "Lot 7b" or "#7B" for the same lot, and a letter would then say "Lot Lot 7b".
pub fn tidy_lot(typed: Lot) -> Lot {
  upper = unicode.trim(typed).upper_ascii()
  number = (upper.strip_prefix("LOT") else upper).replace("#", "")
  Lot.of(number.trim()) else panic("it's no longer than what was typed")
}

expect tidy_lot(each("7B", " 7b ", "Lot 7b", "lot #7B", "#7B")) == "7B"
expect tidy_lot(each("", " ", "Lot")) == ""

pub fn listing_text(name: Str, lot: Str) -> Text {
  if lot.is_blank() { "{name}, with no lot" } else { "{name}, lot {lot}" }
}

// Anyone who acts for the owner, such as a manager, is on the owner's side.
pub type Side = resident | owner

// `side` is none until a steward lets them in. Someone who is removed keeps their row, so that they
// can only come back on the same side.
pub data Person { name: Name, lot: Lot, side: Side? = none, is_removed: Bool = false }

pub type Standing = waiting | resident | owner | removed

pub fn Person.standing(self) -> Standing {
  // The rules and the checks of access both call this, so only these would notice a mistake in it.
  claim (result == :resident) == (@side == some(:resident) and not @is_removed)
  claim (result == :owner) == (@side == some(:owner) and not @is_removed)

  if @is_removed { return :removed }
  match @side {
    none => :waiting
    some(:resident) => :resident
    some(:owner) => :owner
  }
}

// Only someone who has a name to sign with may be counted as company for a neighbor.
pub fn Person.may_sign(self) -> Bool {
  claim result == (@standing() == :resident and @name != placeholder_name)

  @standing() is :resident and @name != placeholder_name
}

// ## Who is who

// The board can't know who is who, so it takes two people for one if they have the same identity.
pub data Identity { name: Text, lot: Text }

pub fn Identity.new(name: Str, lot: Str) -> Identity {
  Identity { name: as_compared(name), lot: as_compared(lot) }
}

// A lot is short and seldom matches, so this seldom has to read the name.
pub fn Identity.matches(self, name: Str, lot: Str) -> Bool {
  claim result == (self == Identity(name, lot))

  as_compared(lot) == @lot and as_compared(name) == @name
}

// Leaves out capitals, extra spaces, and invisible marks, which no steward could spot.
fn as_compared(text: Str) -> Text {
  visible = unicode.split_where(text, unicode.is_default_ignorable).join("")
  unicode.words(unicode.name_key(visible)).join(" ")
}

expect Identity(
  each("José Day", " JOSÉ  day ", "Jose\u{301}\u{a0}Day\u{200b}"),
  each("7 B", "7  b"),
) == Identity("José Day", "7 B")

expect Identity(each("Jose Day", "JoséDay", "José Day Jr."), "7") != Identity("José Day", "7")
expect Identity("José Day", each("", "70", "7B")) != Identity("José Day", "7")
expect Identity("José Day", "7") != Identity("José Day 7", "")

// It's none unless they're a current resident, or are invited as one.
pub fn Person.identity(self) -> Identity? {
  if @standing() is :resident { Identity(@name, @lot) } else { none }
}

// Another resident whom this change to one entry would make them match. This isn't given the
// letters, so it can't depend on who has pledged.
pub fn new_namesake(
  people: store.Table<Text, Person>,
  id: Str,
  was: Person?,
  now: Person,
) -> Person? {
  claim (result is none)
    == (now.identity() is none or now.identity() == was?.identity() or every other_id: Text {
      other_id == id or people.row(other_id)?.identity() != now.identity()
    })

  identity = try now.identity()
  if was?.identity() == identity { return none }
  ids = people.all().keys()
  people.get(try ids.first_where(it => it != id and people.get(it)?.identity() == identity))
}
