// Compares the merchant that an employee wrote with the one on a card statement.
import fnv
import unicode

// These say nothing about which merchant it is: legal forms, payment processors' prefixes, and the
// commonest kinds of business.
const filler: List<Text> = [
  "the", "and", "inc", "llc", "ltd", "co", "corp", "gmbh", "ag", "sa", "www", "com",
  "sq", "tst", "pp", "paypal", "sumup", "zettle",
  "hotel", "hotels", "restaurant", "cafe",
]

// A statement often cuts a name short, but a start that's shorter than this could be anyone's.
const min_prefix_size = 5

// So could a first word with fewer letters, such as an article.
const min_brand_letters = 3

// Words with different marks are different words.
type Mark = Int where 0 <= it < 512
fn mark_of(word: Str) -> Mark { fnv.hash_32(word.bytes) % 512 }

// A sign, such as a vowel sign or a joiner, is part of the letter before it.
fn is_sign(c: Char) -> Bool {
  unicode.category(c) is :nonspacing_mark | :spacing_mark | :enclosing_mark
    or c is '\u{200c}' | '\u{200d}'
}

fn without_signs(text: Str) -> Text {
  var rest = ""
  for c in text.chars {
    if not is_sign(c) { rest.push_char(c) }
  }

  rest
}

// A Korean syllable is put together again, and counts as one.
fn letter_count(word: Str) -> Int {
  unicode.nfc(word).char_list().count(c => unicode.is_letter(c))
}

// A name without its case, accents, punctuation, store numbers or filler.
pub type Name {
  brand: Text?,
  is_brand_enough: Bool,  // to pair it with any name that has the same one
  words: Set<Text>,
  pub readonly joined: Text,  // Two names are the same merchant if these are equal.

  // Pairing can compare 50 million names. These tell most of them apart without reading their text.
  head: u64?,  // the first 8 bytes of `joined`, if it has as many
  brand_mark: Mark,
  marks: [u64; 8],  // a bit for each word's mark
}

pub fn Name.new(written: Str) -> Name {
  var plain = ""
  for letter in unicode.fold_full(unicode.nfkd(written)).chars {
    is_accent = 0x300 <= Int(letter) <= 0x36f
    is_unseen = is_sign(letter) and unicode.is_default_ignorable(letter)
    if not is_accent and not is_unseen and letter is not '\'' | '’' { plain.push_char(letter) }
  }

  all_words = unicode
    .split_where(plain, c => not unicode.is_letter(c) and not c.is_digit() and not is_sign(c))
    .map(word => Text(unicode.split_prefix_where(word, c => is_sign(c)).1))
    .filter(word => not word.is_empty())

  telling =
    all_words.filter(word => not filler.has(word) and word.chars.any(c => unicode.is_letter(c)))
  is_brand_enough = telling.first() is some(first) and letter_count(first) >= min_brand_letters
  words = if telling.is_empty() { all_words } else { telling }
  var marks = [u64(0); 8]
  for word in words { marks[mark_of(word) / 64] |= u64(1) << (mark_of(word) % 64) }

  // Some scripts are written with or without their signs.
  joined = if words.is_empty() { plain } else { without_signs(words.join("")) }
  Name {
    head: joined.bytes.be64(0),
    joined,
    brand: words.first().map(word => copy word),
    is_brand_enough,
    words: Set.of(words),
    brand_mark: mark_of(words.first() else ""),
    marks,
  }
}

// Similar names begin alike. Related ones only share a word, which may be a town or an article.
pub type Likeness = different | related | similar | same

fn Name.may_have_brand_of(self, other: Name) -> Bool {
  ((@marks[other.brand_mark / 64] >> (other.brand_mark % 64)) & 1) == 1
}

// If two names begin differently, neither starts with the other.
fn are_plainly_different(a: Name, b: Name) -> Bool {
  a.head is some(x)
    and b.head is some(y)
    and x != y
    and not a.may_have_brand_of(b)
    and not b.may_have_brand_of(a)
}

// The first word is usually the brand, as in "Uber" and "UBER TRIP HELP.UBER.COM".
fn Name.begins(self, other: Name) -> Bool {
  if @joined.size >= min_prefix_size and other.joined.starts_with(@joined) { return true }
  @is_brand_enough and @brand_mark == other.brand_mark and @brand == other.brand
}

fn Name.is_mentioned_in(self, other: Name) -> Bool {
  other.may_have_brand_of(self) and @brand is some(brand) and other.words.has(brand)
}

pub fn likeness(a: Name, b: Name) -> Likeness {
  claim if identical(a, b) { result is :same }

  if are_plainly_different(a, b) { return :different }
  if a.joined == b.joined { return :same }
  if a.begins(b) or b.begins(a) { return :similar }
  if a.is_mentioned_in(b) or b.is_mentioned_in(a) { :related } else { :different }
}

// It makes no difference which of two lines was filed first.
pub proof fn likeness_is_mutual(a: Name, b: Name) { claim likeness(a, b) == likeness(b, a) }
