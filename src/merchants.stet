// Compares the merchant that an employee wrote with the one on a card statement.
import unicode

// These say nothing about which merchant it is: legal forms, payment processors' prefixes, and the
// commonest kinds of business.
const filler: List<Text> = [
  "the", "and", "inc", "llc", "ltd", "co", "corp", "gmbh", "ag", "sa", "www", "com",
  "sq", "tst", "pp", "paypal", "sumup", "zettle",
  "hotel", "hotels", "restaurant", "cafe",
]

// A statement often cuts a name short, but a start that's shorter than this could be anyone's.
const min_prefix_size = 5

// A name without its case, accents, punctuation, store numbers or filler.
pub type Name { brand: Text?, words: Set<Text>, joined: Text }

pub fn Name.new(written: Str) -> Name {
  var plain = ""
  for letter in unicode.fold_full(unicode.nfkd(written)).chars {
    is_accent = 0x300 <= Int(letter) <= 0x36f
    if not is_accent and letter is not '\'' | '’' { plain.push_char(letter) }
  }

  all_words = unicode
    .split_where(plain, c => not unicode.is_letter(c) and not c.is_digit())
    .filter(word => not word.is_empty())
    .map(word => Text(word))

  telling = all_words.filter(word => not filler.has(word) and not word.bytes.all(b => b.is_digit()))
  words = if telling.is_empty() { all_words } else { telling }
  Name {
    joined: if words.is_empty() { plain } else { words.join("") },
    brand: words.first().map(word => copy word),
    words: Set.of(words),
  }
}

pub type Likeness = different | similar | same

// The first word is usually the brand, as in "Uber" and "UBER TRIP HELP.UBER.COM".
fn Name.is_mentioned_in(self, other: Name) -> Bool {
  if @joined.size >= min_prefix_size and other.joined.starts_with(@joined) { return true }
  @brand is some(brand) and other.words.has(brand)
}

pub fn likeness(a: Name, b: Name) -> Likeness {
  claim if identical(a, b) { result is :same }

  if a.joined == b.joined { return :same }
  if a.is_mentioned_in(b) or b.is_mentioned_in(a) { :similar } else { :different }
}

// It makes no difference which of two lines was filed first.
pub proof fn likeness_is_mutual(a: Name, b: Name) { claim likeness(a, b) == likeness(b, a) }
