// By Unicode's default rules, and by Turkish ones, where the capital of i is İ.
fn capitals_of(text: Str) -> [Text; 2] {
  [unicode.upper(text), unicode.upper(text.replace("i", "İ"))]
}

test "every character matches itself in capitals" {
  for code in 0..=0x10ffff {
    char = Char.of(u32(code)) else continue
    for capitals in capitals_of("{char}") {
      if capitals != "{char}" { expect key(capitals) == key("{char}") }
    }
  }
}

// Letters whose case is odd, and marks that go above, below and through them.
const letters =
  "iıIİíìîįịïﬁßſǰσςkzżé \u{307}\u{301}\u{308}\u{323}\u{328}\u{335}\u{200b}".char_list()

type Letter = Int where 0 <= it < letters.size

fn spelled(name: [Letter]) -> Text { name.map(letter => "{letters[letter]}").join("") }

test "any name matches itself in capitals, however its accents are typed" (name: List<Letter>) {
  text = spelled(name)
  for typed in [text, unicode.nfc(text), unicode.nfd(text)] {
    for capitals in capitals_of(typed) {
      expect key(capitals) == key(text) and key(unicode.nfc(capitals)) == key(text)
    }
  }
}

test "i, ı, I and İ match each other anywhere in a name" (
  before: List<Letter>,
  after: List<Letter>,
) {
  (start, end) = (spelled(before), spelled(after))
  expect key("{start}{each("ı", "I", "İ", "I\u{307}")}{end}") == key("{start}i{end}")
}

fn are_matched(a: Str, b: Str) -> Bool { key(a) == key(b) }

// Any other accent tells names apart, and so does a dot that's on another letter or accent.
test are_matched {
  "í", "i"         => false
  "Î", "ı"         => false
  "İ\u{323}", "i"  => false
  "iż", "iz"       => false
  "ıė", "ıe"       => false
  "í\u{307}", "í"  => false
  "i \u{307}", "i" => false
}
