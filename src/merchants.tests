fn compare(a: Str, b: Str) -> Likeness { likeness(Name(a), Name(b)) }

test "case, accents, punctuation, store numbers and filler don't matter" {
  expect compare("Joe’s Café", "SQ *JOES CAFE #0412") == :same
  expect compare("Hotel Müller", "MULLER GMBH") == :same
  expect compare("Yellow Cab", "YELLOWCAB CO.") == :same
  expect compare("東京タクシー", "東京タクシー 12") == :same
}

test "a shared brand or a name that's cut short is similar" {
  expect compare("Uber", "UBER *TRIP HELP.UBER.COM") == :similar
  expect compare("Marriott Downtown", "COURTYARD BY MARRIOTT") == :similar
  expect compare("Lufthansa", "LUFTHAN 2201234") == :similar
}

test "a shared kind of business or town isn't enough" {
  expect compare("Hotel Adlon", "HOTEL RITZ") == :different
  expect compare("Hilton Berlin", "SIXT BERLIN") == :different
  expect compare("Air", "AIRBNB") == :different
}

test "no mark of any script splits a word" {
  ranges = unicode.category_ranges("M") else panic("that's a category")
  for range in ranges.chunks(2) {
    for code in range[0]..=range[1] {
      mark = Char.of(u32(code)) else panic("it's a character")
      expect compare("ab{mark}cd", "cd ef") == :different
    }
  }
}

test "a name with nothing but filler or symbols is only like itself" {
  expect compare("The Hotel", "THE HOTEL") == :same
  expect compare("The Hotel", "76") == :different
  expect compare("***", "#") == :different
}

test "a name is the same as itself, and the order doesn't matter" (a: Text, b: Text) {
  expect compare(a, a) == :same
  expect compare(a, b) == compare(b, a)
}

fn plainly_mentions(a: Name, b: Name) -> Bool {
  (b.joined.size >= 5 and a.joined.starts_with(b.joined))
    or (b.brand is some(brand) and a.words.has(brand))
}

// These often join up into the same text, or into each other's starts.
const some_words: List<Text> = [
  "luft", "hansa", "lufthan", "lufthans", "a", "berlin", "東京", "hotel",
]

test "heads and marks change no answer" (first: [u8], second: [u8]) {
  [a, b] = [first, second].map(drawn => {
    Name(drawn.first_items(3).map(each => copy some_words[each % 8]).join(" "))
  }) else panic("there are two")

  is_similar = plainly_mentions(a, b) or plainly_mentions(b, a)
  expect likeness(a, b)
    == if a.joined == b.joined { :same } else if is_similar { :similar } else { :different }
}
