fn compare(a: Str, b: Str) -> Likeness { likeness(Name(a), Name(b)) }

test "case, accents, punctuation, store numbers and filler don't matter" {
  expect compare("Joe’s Café", "SQ *JOES CAFE #0412") == :same
  expect compare("Hotel Müller", "MULLER GMBH") == :same
  expect compare("Yellow Cab", "YELLOWCAB CO.") == :same
  expect compare("東京タクシー", "東京タクシー 12") == :same
}

test "a shared brand or a name that's cut short is similar" {
  expect compare("Uber", "UBER *TRIP HELP.UBER.COM") == :similar
  expect compare("Lufthansa", "LUFTHAN 2201234") == :similar
}

test "a brand that comes later, is short or is filler only makes names related" {
  expect compare("Marriott Downtown", "COURTYARD BY MARRIOTT") == :related
  expect compare("DB Regio", "DB VERTRIEB") == :related
  expect compare("Hotel 41", "HOTEL 77") == :related
}

test "signs that may be left out, that can't be seen or that follow no letter don't matter" {
  expect compare("מוֹנִית", "מונית") == :same
  expect compare("Uber\u{200c} Eats", "UBER TRIP") == :similar
  expect compare("☕\u{fe0f} 1\u{fe0f}\u{20e3} \u{3099}Starbucks Mitte", "STARBUCKS BERLIN")
    == :similar
}

test "a shared kind of business or town isn't enough" {
  expect compare("Hotel Adlon", "HOTEL RITZ") == :different
  expect compare("Hilton Berlin", "SIXT BERLIN") == :different
  expect compare("Air", "AIRBNB") == :different
}

test "no mark of any script splits a word" {
  ranges = unicode.category_ranges("M") else panic("that's a category")
  for range in ranges.chunks(2) {
    for code in range[0]..=range[1] {
      mark = Char.of(u32(code)) else panic("it's a character")
      expect compare("ab{mark}cd", "cd ef") == :different
    }
  }
}

test "a name with nothing but filler or symbols is only like itself" {
  expect compare("The Hotel", "THE HOTEL") == :same
  expect compare("The Hotel", "76") == :different
  expect compare("***", "#") == :different
}

test "a name is the same as itself, and the order doesn't matter" (a: Text, b: Text) {
  expect compare(a, a) == :same
  expect compare(a, b) == compare(b, a)
}

fn plainly_begins(a: Name, b: Name) -> Bool {
  (b.joined.size >= 5 and a.joined.starts_with(b.joined))
    or (b.is_brand_enough and a.brand == b.brand)
}

fn plainly_mentions(a: Name, b: Name) -> Bool { b.brand is some(brand) and a.words.has(brand) }

fn plain_likeness(a: Name, b: Name) -> Likeness {
  if a.joined == b.joined { return :same }
  if plainly_begins(a, b) or plainly_begins(b, a) { return :similar }
  if plainly_mentions(a, b) or plainly_mentions(b, a) { :related } else { :different }
}

// These often join up into the same text, or into each other's starts.
const some_words: List<Text> = [
  "luft", "hansa", "lufthan", "lufthans", "a", "berlin", "東京", "hotel",
]

test "heads and marks change no answer" (first: [u8], second: [u8]) {
  [a, b] = [first, second].map(drawn => {
    Name(drawn.first_items(3).map(each => copy some_words[each % 8]).join(" "))
  }) else panic("there are two")

  expect likeness(a, b) == plain_likeness(a, b)
}
