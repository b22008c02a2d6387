import system { FakeDisk }
import ./helpers { diner_job, ledger_header, quoted, sources_header, stubs_header }
import ./home

with Fs, Disk, FileInfo, FileControl = FakeDisk.new()

// By Unicode's default rules, and by Turkish ones, where the capital of i is İ.
fn capitals_of(text: Str) -> [Text; 2] {
  [unicode.upper(text), unicode.upper(text.replace("i", "İ"))]
}

test "every character matches itself in capitals" {
  for code in 0..=0x10ffff {
    char = Char.of(u32(code)) else continue
    for capitals in capitals_of("{char}") {
      if capitals != "{char}" { expect key(capitals) == key("{char}") }
    }
  }
}

// Letters whose case is odd, and marks that go above, below and through them.
const letters =
  "iıIİíìîįịïﬁßſǰσςkzżé \u{307}\u{301}\u{308}\u{323}\u{328}\u{335}\u{200b}".char_list()

type Letter = Int where 0 <= it < letters.size

fn spelled(name: [Letter]) -> Text { name.map(letter => "{letters[letter]}").join("") }

test "any name matches itself in capitals, however its accents are typed" (name: List<Letter>) {
  text = spelled(name)
  for typed in [text, unicode.nfc(text), unicode.nfd(text)] {
    for capitals in capitals_of(typed) {
      expect key(capitals) == key(text) and key(unicode.nfc(capitals)) == key(text)
    }
  }
}

test "i, ı, I and İ match each other anywhere in a name" (
  before: List<Letter>,
  after: List<Letter>,
) {
  (start, end) = (spelled(before), spelled(after))
  expect key("{start}{each("ı", "I", "İ", "I\u{307}")}{end}") == key("{start}i{end}")
}

fn are_matched(a: Str, b: Str) -> Bool { key(a) == key(b) }

// Any other accent tells names apart, and so does a dot that's on another letter or accent.
test are_matched {
  "í", "i"         => false
  "Î", "ı"         => false
  "İ\u{323}", "i"  => false
  "iż", "iz"       => false
  "ıė", "ıe"       => false
  "í\u{307}", "í"  => false
  "i \u{307}", "i" => false
}

fn cents_with_stubs_from(first: Str, second: Str) -> Int {
  home.write("Ana/stubs.csv", stubs_header, [
    "{first},wages,weekly,41250,2026-11-20,,",
    "{second},wages,weekly,41250,2026-11-27,,",
  ])
  home.cents()
}

test cents_with_stubs_from {
  "Yılmaz Market", "YILMAZ MARKET"               => 2_145_000
  "Yılmaz Market", "Yilmaz Market"               => 2_145_000
  "Şahin Tekstil", "ŞAHİN TEKSTİL"               => 2_145_000
  "Şahin Tekstil", "ŞAHI\u{307}N TEKSTI\u{307}L" => 2_145_000
  "Şahin", "Sahin"                               => 4_290_000
}

test "a Turkish source in capitals is a repeat" {
  home.write("Ana/job.csv", sources_header, [
    "Yılmaz Market,wages,weekly,41250,,",
    "YILMAZ MARKET,wages,weekly,41250,,",
  ])
  expect home.cents() fails :listed_twice("Ana", _, _)
}

test "a Turkish member in capitals is a repeat" {
  for name in ["Aydın", "AYDIN"] { home.write("{name}/job.csv", sources_header, [diner_job]) }

  expect home.income() fails :same_member("AYDIN", "Aydın")
}

test "a Turkish type in capitals is still excluded" {
  home.write("Ana/job.csv", sources_header, ["State,BAKIM YARDIMI,monthly,65000,,"])
  expect home.cents(["bakım yardımı"]) == 0
}

test "a Turkish business in capitals is still one business, of one type" {
  home.write("Ana/books.csv", ledger_header, [
    "Fırın,satış,300000,2026-11-05,,", "FIRIN,SATIŞ,-200000,2026-11-20,,",
  ])
  expect home.cents() == 1_200_000
}

fn total_of_type(income_type: Str) -> Int {
  home.cents_with(["County,{income_type},monthly,65000,,"])
}

test total_of_type {
  "foster  care"              => 0
  "foster \u{200b}\u{a0}care" => 0
  "fostercare"                => 780_000
  "foster_care"               => 780_000
}

test "a type that was pasted from a web page is still excluded" {
  expect total_of_type(each("foster\u{a0}care", "foster care\u{200b}")) == 0
}

test "a doubled space in the exclusion list doesn't switch its entry off" {
  home.write("Ana/job.csv", sources_header, ["County,foster care,monthly,65000,,"])
  expect home.cents(["foster  care"]) == 0
}

test "an exclusion list that was read from a file with a byte-order mark still applies" {
  home.write("Ana/job.csv", sources_header, [diner_job, "Food,snap,monthly,29100,,"])
  expect home.income(["\u{feff}snap"]).total.explanation == "$21,450.00 (Ana) = $21,450.00"
}

test "a job isn't counted twice because one of its names has a doubled space" {
  home.write("Ana/job.csv", sources_header, [
    "Main St,wages,weekly,41250,,",
    "Main  St,wages,weekly,41250,,",
  ])
  expect home.income() fails :listed_twice("Ana", _, _)
}

test "a job isn't counted twice because one of its names was pasted" {
  home.write("Ana/a.csv", sources_header, ["Diner,wages,weekly,41250,2027-07-01,"])
  home.write("Ana/b.csv", sources_header, ["Diner\u{200b},wages,weekly,41250,2027-07-01,"])
  expect home.income() fails :listed_twice(_, _, _)
}

test "a type that only looks blank is refused too" {
  home.write("Ana/job.csv", sources_header, ["Shop,\u{200b},weekly,100,,"])
  expect home.complaint() == "Ana/job.csv, line 2: type is blank"
}

// A soft hyphen, zero-width spaces and joiners, direction marks, fillers, a variation selector, a
// byte-order mark and a tag.
const invisible = "\u{ad}\u{34f}\u{61c}\u{180e}\u{200b}\u{200c}\u{200d}\u{200e}\u{200f}\u{202a}\u{202c}\u{2060}\u{2066}\u{3164}\u{fe0f}\u{feff}\u{e0041}".char_list()

// An explanation shows each of these as a space.
const spaces = " \u{a0}\u{2003}\u{2009}\u{202f}\u{3000}\t\n\u{2028}\u{0}".char_list()

type Invisible = Int where 0 <= it < invisible.size
type Space = Int where 0 <= it < spaces.size

type Gap = List<Space> where 1 <= it.size <= 5

// Changes a text's characters and the width of its gaps, and not how it reads.
data Disguise { gap: Gap, insertions: List<(u8, Invisible)> }

fn Disguise.of(self, text: Str) -> Text {
  var chars = text.replace(" ", @gap.map(space => "{spaces[space]}").join("")).char_list()
  for (at, which) in @insertions { chars.insert(Int(at) % (chars.size + 1), invisible[which]) }
  chars.map(char => "{char}").join("")
}

fn gift(name: Str, income_type: Str) -> Text { "{quoted(name)},{quoted(income_type)},annual,700,," }

test "a type that looks like a listed one is excluded" (in_file: Disguise, in_list: Disguise) {
  home.write("Ana/a.csv", sources_header, [gift("County", in_file.of("pensio\u{301}n de viudez "))])
  expect home.cents([in_list.of(" Pensión de viudez")]) == 0
}

test "two rows that look alike are never both counted" (name: Disguise, income_type: Disguise) {
  home.write("Ana/a.csv", sources_header, [gift("Main Street Diner", "cash tips")])
  home.write("Ana/b.csv", sources_header, [
    gift(name.of("Main Street Diner"), income_type.of("cash tips")),
  ])
  expect home.income() fails :listed_twice("Ana", _, _)
}

test "two folders that look alike are never both members" (disguise: Disguise) {
  // A folder's name can't hold character 0.
  copied = disguise.of(each("josé  LI", " Jose\u{301} Li ")).replace("\u{0}", "\u{1}")
  for name in ["José Li", copied] { home.write("{name}/job.csv", sources_header, [diner_job]) }

  if copied.size <= 255 {
    expect home.complaint().ends_with("have matching names, so one member might be counted twice")
  } else {
    expect home.income() fails :unreadable(_, _)  // The disk won't open so long a name.
  }
}

// Otherwise a blank line in the exclusion list would match it.
test "a name or a type that looks blank is refused" (disguise: Disguise) {
  blank = disguise.of(each("", " "))
  (name, income_type) = each((blank, "wages"), ("Shop", blank))
  home.write("Ana/a.csv", sources_header, [gift(name, income_type)])
  expect home.cents([""]) fails :bad_file("Ana", _, :blank(_))
}

test "a character that can be seen makes another type" (char: Char, at: u8) {
  is_drawn =
    unicode.is_letter(char) or unicode.is_digit(char) or unicode.is_punctuation_or_symbol(char)
  if not is_drawn or unicode.is_default_ignorable(char) { return }

  var income_type = "foster care"
  income_type.insert(Int(at) % (income_type.size + 1), "{char}")
  home.write("Ana/a.csv", sources_header, [gift("County", income_type)])
  expect home.cents(["foster care"]) == 700
}

test "a gap that's added inside a word makes another type" (disguise: Disguise) {
  var income_type = "foster care"
  income_type.insert(each(1, 2, 3, 4, 5, 8, 9, 10), " ")
  home.write("Ana/a.csv", sources_header, [gift("County", disguise.of(income_type))])
  expect home.cents(["foster care"]) == 700
}
