// Finding a company's name in what people have written. Spacing and punctuation make no difference
// to a name, so it's found by its letters, which have to start and stop where words do.
//
// 1. A name and a text are each cut into `Part`s. "Acme's S.A." has acme, s, s and a.
// 2. A `Name` makes its parts into spellings. "The Body Shop Ltd" has bodyshopltd and bodyshop.
// 3. A `Passage` makes a text's parts into a `Lettering`, which is all its letters run together,
//    and the places where its words start and stop.
// 4. The passage mentions the name if some of its words are one of those spellings, with nothing
//    but "The" before that and endings after it.
//
// A Name or a Passage is made once, however many of the other it's compared with.
import unicode
import ../share/words { is_in_word, words }

// People usually leave these off when they mention a company. Each is written without its dots and
// spaces, so "sa" also stands for "S.A.", and "andco" for "and Co".
const endings: List<Text> = [
  "ab", "ag", "aktiebolag", "aktiengesellschaft", "andco", "andcompany", "aps", "as", "asa", "bhd",
  "bv", "cie", "co", "company", "corp", "corporation", "gmbh", "group", "holding", "holdings",
  "inc", "incorporated", "kg", "kk", "limited", "limitedliabilitycompany",
  "limitedliabilitypartnership", "llc", "llp", "lp", "ltd", "ltda", "nv", "oy", "oyj",
  "partnership", "pbc", "plc", "pllc", "privatelimited", "proprietarylimited", "pte", "pty",
  "publiclimitedcompany", "pvt", "sa", "sarl", "sas", "sdn", "se", "sl", "societeanonyme", "spa",
  "spzoo", "srl", "sro", "ug",
]

// ## Comparing

pub type Name { pub readonly listed: Text, has_letters: Bool, spellings: BothWays<List<Text>> }
pub type Passage { text: Text, lettering: BothWays<Lettering> }

// "&" may be left out or spelled out. So names and texts are read both ways, and each reading is
// compared with its like.
data BothWays<T> { without_and: T, with_and: T }

fn read_both_ways<T: Owned>(text: Str, reader: fn([Part]) -> T) -> BothWays<T> {
  BothWays {
    without_and: reader(parts(text.replace("&", " "))),
    with_and: reader(parts(text.replace("&", " and "))),
  }
}

pub fn Name.of(listed: Str) -> Name {
  Name {
    listed,
    has_letters: not words(listed).is_empty(),
    spellings: read_both_ways(listed, spellings),
  }
}

pub fn Passage.of(text: Str) -> Passage {
  Passage { text, lettering: read_both_ways(text, Lettering.of) }
}

// Such a passage only mentions a name that takes up all of it.
fn Passage.as_one_word(text: Str) -> Passage {
  Passage { text, lettering: read_both_ways(text, Lettering.as_one_word) }
}

pub fn Passage.mentions(self, name: Name) -> Bool {
  // A name such as "🚀" has an empty spelling, which says nothing. So its symbols have to be there.
  if not name.has_letters and not @text.contains(name.listed) { return false }
  @lettering.without_and.has_name(name.spellings.without_and)
    or @lettering.with_and.has_name(name.spellings.with_and)
}

// Returns whether two names differ only in how they're written, or in "The" or an ending.
pub fn is_same_company(name: Str, other_name: Str) -> Bool {
  Passage.as_one_word(name).mentions(Name.of(other_name))
    or Passage.as_one_word(other_name).mentions(Name.of(name))
}

// ## A name's spellings

// Returns a name's letters without a leading "The", and then again as each ending is dropped. It
// never drops the only word left.
fn spellings(written: [Part]) -> List<Text> {
  var name = whole_words(written)
  if name.size > 1 and written[0].letters == "the" { name.remove(0) }
  var found: List<Text> = [name.join("")]
  while start_of_ending(name) is some(start) {
    name.truncate(start)
    found.push(name.join(""))
  }

  found
}

fn whole_words(written: [Part]) -> List<Text> {
  var found = List<Text>()
  for part in written {
    if part.link is :new_word { found.push("") }
    found[found.size - 1].add(part.letters)
  }

  found
}

// Finds the longest ending, which may be several words.
fn start_of_ending(name: [Text]) -> Int? {
  for start in 1..name.size {
    if endings.has(name[start..].join("")) { return start }
  }

  none
}

// ## A text's lettering

// A text's letters and digits, and some places in them.
data Lettering {
  letters: Text = "",
  starts: List<Int> = [],          // where a name may start
  stops: Set<Int> = Set(),         // where a name and its endings may stop
  mid_initials: Set<Int> = Set(),  // between two initials
  breaks: Set<Int> = Set(),        // at any gap but those in "S.A." and "A/S"
}

fn Lettering.of(written: [Part]) -> Lettering {
  var found = Lettering {}
  for part in written {
    at = found.letters.size
    match part.link {
      :new_word => {
        found.starts.push(at)
        found.stops.add(at)
      }
      :initial => found.mid_initials.add(at)

      // "Haven's" names Haven, but "haven't" doesn't.
      :contraction => if part.letters != "t" { found.stops.add(at) }
    }

    if part.gap is not ("." | "/") { found.breaks.add(at) }
    found.letters.add(part.letters)
  }

  // A text that has no words may still have a name that has no letters.
  if written.is_empty() { found.starts.push(0) }
  found.stops.add(found.letters.size)
  found
}

// If there are no letters, there's no word. So "🚀 Inc" is the same company as "🚀", but "🚀🚀"
// isn't.
fn Lettering.as_one_word(written: [Part]) -> Lettering {
  if written.is_empty() { return Lettering {} }
  Lettering { letters, mid_initials, .. } = take Lettering.of(written)
  Lettering { starts: [0], stops: Set.of([letters.size]), letters, mid_initials }
}

// Returns whether some of its words are one of a name's spellings, with any "The" and endings.
// Initials only have an ending in them if a whole name comes before it. So "B.M.W.A.G." names
// B.M.W., but "T.S.A." doesn't name T Corp.
fn Lettering.has_name(self, spelled: [Text]) -> Bool {
  for start in @starts {
    var rest = @letters[start..]
    loop {
      for dropped, name in spelled {
        stop = @letters.size - (rest.strip_prefix(name) else continue).size
        is_whole_name = dropped == 0
        if (is_whole_name or not @mid_initials.has(stop)) and @has_only_endings(stop) {
          return true
        }
      }

      rest = rest.strip_prefix("the") else break
    }
  }

  false
}

// Returns whether nothing but endings is left of a word. The same letters can be split into endings
// in very many ways, so each place is tried once.
fn Lettering.has_only_endings(self, from: Int) -> Bool {
  var reached = Set.of([from]), done = 0
  while done < reached.size {
    at = copy reached.key_at(done)
    done += 1
    if @stops.has(at) { return true }

    // The s of "Dunes as" doesn't begin "S.A.S."
    if @breaks.has(at + 1) { continue }
    for ending in endings {
      if @letters[at..].starts_with(ending) { reached.add(at + ending.size) }
    }
  }

  false
}

// ## Parts

// A run of letters and digits, in lower case and without accents. `gap` is what comes before it.
data Part { gap: Text, letters: Text, has_capital: Bool, link: Link = :new_word }

// How a part follows the one before. "T.S.A." and "can't" are each one word, of several parts.
type Link = new_word | initial | contraction

// What follows the apostrophe in "can't", "it's" and their like, and the marks typed for one.
const contractions: List<Text> = ["d", "ll", "m", "re", "s", "t", "ve"]
const apostrophes: List<Text> = ["'", "’", "‘", "´", "`"]

fn parts(text: Str) -> List<Part> {
  var found = List<Part>(), rest = text
  while not rest.is_empty() {
    (gap, after_gap) = unicode.split_prefix_where(rest, char => not is_in_word(char))
    (run, after_run) = unicode.split_prefix_where(after_gap, is_in_word)
    has_capital = run != unicode.lower(run)
    for at, letters in words(run) {
      found.push(Part { gap: if at == 0 { gap } else { "" }, letters, has_capital })
    }

    rest = after_run
  }

  for at in 1..found.size {
    if are_initials(found[at - 1], found[at]) {
      found[at].link = :initial
    } else if are_contracted(found[at - 1], found[at]) {
      // In "dell'S.A.S.", the S begins a word.
      begins_initials = found.get(at + 1) is some(next) and are_initials(found[at], next)
      if not begins_initials { found[at].link = :contraction }
    }
  }

  found
}

fn are_initials(part: Part, next: Part) -> Bool {
  next.gap == "." and is_one_letter(part.letters) and is_one_letter(next.letters)
}

// Only a script that has capitals has initials.
fn is_one_letter(letters: Str) -> Bool {
  letters.char_count() == 1 and unicode.upper(letters) != letters
}

// In "d'S Group", it's the first part that's been shortened.
fn are_contracted(part: Part, next: Part) -> Bool {
  apostrophes.has(next.gap.strip_prefix(".") else next.gap)
    and contractions.has(next.letters)
    and not (part.letters is "d" | "l" and next.has_capital)
}
