// Guesses which entries describe the same thing, from their English words. It only suggests, so a
// wrong guess costs the organizer a click.
import text_search

// Two positions in the list of texts. The score is the percentage of their words that they share.
pub data Likeness { earlier: Size, later: Size, score: Int }

// Each text is compared with only this many earlier ones for each of its words, so that a list
// which repeats one word thousands of times can't keep the server busy.
const max_comparisons = 25

// The most alike come first.
pub fn alike_pairs(texts: [Text]) -> List<Likeness> {
  all_words = texts.map(text => keywords(text))
  var with_word = Map<Text, List<Size>>(), pairs = List<Likeness>()
  for later, words in all_words {
    var candidates = Set<Size>()
    for word in words {
      edit positions = with_word.get_or_insert(word, [])
      for earlier in positions[max(0, positions.size - max_comparisons)..] {
        _ = candidates.add(earlier)
      }

      positions.push(later)
    }

    for earlier in candidates {
      if score(all_words[earlier], words) is some(score) {
        pairs.push(Likeness { earlier, later, score })
      }
    }
  }

  pairs.sorted_by(pair => -pair.score)
}

// One shared word isn't enough, as "coffee table" and "coffee maker" show, unless it ends both.
// In English that's usually the word that names the thing.
fn score(first: [Text], second: [Text]) -> Int? {
  shared = first.count(word => second.has(word))
  is_alike = shared >= 2 or shared == min(first.size, second.size) or first.last() == second.last()
  if shared >= 1 and is_alike { 200 * shared / (first.size + second.size) } else { none }
}

// The distinct words that matter, each in one spelling.
fn keywords(text: Str) -> List<Text> {
  var spaced = "", found = List<Text>()
  for char in text_search.fold(text).replace("’", " ").chars {
    is_separator = char < '\u{80}' and char is not 'a'..='z'
    spaced.push_char(if is_separator { ' ' } else { char })
  }

  for word in spaced.words() {
    keyword = Text(usual_name(singular(word)))
    if not is_filler(word) and not found.has(keyword) { found.push(keyword) }
  }

  found
}

fn is_filler(word: Str) -> Bool {
  word.size < 2
    or word is "the" | "an" | "of" | "and" | "with" | "in" | "on" | "by" | "from" | "for"
    or word is "my" | "our" | "his" | "her" | "old" | "new" | "big" | "small" | "set" | "some"
}

fn singular(word: Str) -> Str {
  if ["ches", "shes", "sses", "xes"].any(ending => word.ends_with(ending)) {
    return word[..word.size - 2]
  }

  if word.ends_with("ss") { word } else { word.strip_suffix("s") else word }
}

fn usual_name(word: Str) -> Str {
  match word {
    "couch" | "settee" => "sofa"
    "television" | "telly" => "tv"
    "refrigerator" => "fridge"
    "carpet" => "rug"
    "drape" => "curtain"
    "bicycle" => "bike"
    "photograph" => "photo"
    "bookshelf" | "bookshelve" => "bookcase"
    "hoover" => "vacuum"
    "knive" => "knife"
    "jewellery" => "jewelry"
    else => word
  }
}
