// Names that print alike have to count as the same, wherever a ledger tells names apart.
import ./ledger { Ledger }
import ./samples { gift, sponsor }
import ./terms { Appeal, Gift, Name, Scope, Terms }

const spaces = " \u{a0}\u{2002}\u{2007}\u{2009}\u{202f}\u{205f}\u{3000}"
const invisibles = "\u{ad}\u{34f}\u{180e}\u{200b}\u{200c}\u{200d}\u{2060}\u{3164}\u{fe0f}\u{feff}"

// Each of these lists picks its characters from one of those two.
data Gap { spaces: List<u8>, invisibles: List<u8> }

// A way to write "Tūī Trust" that a reader couldn't tell from another.
data Spelling { before: Gap, in_word: List<u8>, is_composed: Bool, between: (u8, Gap), after: Gap }

fn pick(choices: Str, picks: [u8]) -> Text {
  chars = choices.char_list()
  picks.map(n => "{chars[Int(n) % chars.size]}").join("")
}

fn Gap.text(self) -> Text { pick(spaces, @spaces) + pick(invisibles, @invisibles) }

fn Spelling.name(self) -> Name {
  hidden = pick(invisibles, @in_word)
  first_word = if @is_composed { "Tū{hidden}ī" } else { "Tu\u{304}{hidden}i\u{304}" }
  gap = @between.1.text() + pick(spaces, [@between.0])
  "{@before.text()}{first_word}{gap}Trust{@after.text()}"
}

fn terms_with(sponsors: [Name]) -> Terms {
  Terms { projects: ["kauri"], sponsors: sponsors.map(name => sponsor(name, 100, ["kauri"])) }
}

fn appeal(name: Name) -> Appeal {
  Appeal { name, covers: Scope { projects: ["kauri"] }, target: 1 }
}

test "a sponsor isn't a public donor, however either is spelled" (a: Spelling, b: Spelling) {
  var ledger = Ledger.new(terms_with([a.name()]))
  cheque = Gift { ..gift("G1", 1, "kauri", 10), donor: b.name() }
  expect ledger.give(cheque) fails :gift_from_sponsor(_)
}

test "no two projects, sponsors or appeals print alike" (a: Spelling, b: Spelling) {
  names: List<Name> = [a.name(), b.name()]
  expect Ledger.new(Terms { projects: names }) fails :repeated_name(_)
  expect Ledger.new(terms_with(names)) fails :repeated_name(_)

  appeals = names.map(name => appeal(name))
  expect Ledger.new(Terms { ..terms_with([]), appeals }) fails :repeated_name(_)
}

test "no two gifts have ids that print alike" (a: Spelling, b: Spelling) {
  var ledger = Ledger.new(terms_with([]))
  ledger.give(gift(a.name(), 1, "kauri", 10))
  expect ledger.give(gift(b.name(), 1, "kauri", 10)) fails :repeated_gift(_)
}

test "a name has something that shows" (before: Gap, after: Gap) {
  expect Name.of(before.text() + after.text()) is none
}

test "names that print differently stay apart" (a: Spelling) {
  other: Name = each("Tui Trust", "TūīTrust", "Tūī Trust Ltd", "Tūī")
  var ledger = Ledger.new(terms_with([a.name()]))
  ledger.give(gift(a.name(), 1, "kauri", 10))
  ledger.give(Gift { ..gift(other, 1, "kauri", 10), donor: other })
  expect ledger.position().sponsors[0].matching == 20
}

// A payment provider's ids often do.
test "two gifts' ids may differ just in case" {
  var ledger = Ledger.new(terms_with([]))
  ledger.give(gift("ch_1a", 1, "kauri", 10))
  expect ledger.give(gift("ch_1A", 1, "kauri", 10)) succeeds
}
