// Finding a company's name in what people have written.
import unicode
import ../share/words { is_in_word, words }

// People usually leave these off when they mention a company. Each is written without its dots and
// spaces, so "sa" also stands for "S.A.", and "andco" for "and Co".
const endings: List<Text> = [
  "ab", "ag", "aktiebolag", "aktiengesellschaft", "andco", "andcompany", "aps", "as", "asa", "bhd",
  "bv", "cie", "co", "company", "corp", "corporation", "gmbh", "group", "holding", "holdings",
  "inc", "incorporated", "kg", "kk", "limited", "limitedliabilitycompany",
  "limitedliabilitypartnership", "llc", "llp", "lp", "ltd", "ltda", "nv", "oy", "oyj",
  "partnership", "pbc", "plc", "pllc", "privatelimited", "proprietarylimited", "pte", "pty",
  "publiclimitedcompany", "pvt", "sa", "sarl", "sas", "sdn", "se", "sl", "societeanonyme", "spa",
  "spzoo", "srl", "sro", "ug",
]

// "&" may be left out or spelled out.
const ampersands: List<Text> = [" ", " and "]

// What follows the apostrophe in "can't", "it's" and their like, and the marks typed for one.
const contractions: List<Text> = ["d", "ll", "m", "re", "s", "t", "ve"]
const apostrophes: List<Text> = ["'", "’", "‘", "´", "`"]

// These are read just once, however many of the other they're compared with. Each list has an item
// for each of the `ampersands`.
pub type Passage { text: Text, letterings: List<Lettering> }
pub type Name { pub readonly listed: Text, has_letters: Bool, spellings: List<List<Text>> }

pub fn Passage.of(text: Str) -> Passage {
  Passage { text, letterings: ampersands.map(it => Lettering.of(parts(text.replace("&", it)))) }
}

pub fn Name.of(listed: Str) -> Name {
  Name {
    listed,
    has_letters: not words(listed).is_empty(),
    spellings: ampersands.map(it => spellings(listed.replace("&", it))),
  }
}

// Returns whether it has the company's name, as whole words, in any case and with any spacing.
// "The" and any endings may be run together with it.
pub fn Passage.mentions(self, name: Name) -> Bool {
  if not name.has_letters { return @text.contains(name.listed) }
  for at, written in @letterings {
    if written.has_name(name.spellings[at]) { return true }
  }

  false
}

// Returns whether two names differ only in how they're written, or in "The" or an ending.
pub fn is_same_company(name: Str, other_name: Str) -> Bool {
  is_way_to_write(name, other_name) or is_way_to_write(other_name, name)
}

// Returns whether the whole of `text` names the company.
fn is_way_to_write(text: Str, company_name: Str) -> Bool {
  // A name that has no letters, such as "🚀", is only known by its symbols.
  if words(company_name).is_empty() and not text.contains(company_name) { return false }
  ampersands.any(ampersand => {
    written = Lettering.of(parts(text.replace("&", ampersand))).as_one_word()
    not written.letters.is_empty()
      and written.has_name(spellings(company_name.replace("&", ampersand)))
  })
}

// Returns a name's letters without a leading "The", and then again as each ending is dropped. It
// never drops the only word left.
fn spellings(company_name: Str) -> List<Text> {
  written = parts(company_name)
  var name = whole_words(written)
  if name.size > 1 and written[0].letters == "the" { name.remove(0) }
  var found: List<Text> = [name.join("")]
  while start_of_ending(name) is some(start) {
    name.truncate(start)
    found.push(name.join(""))
  }

  found
}

// Finds the longest ending, which may be several words.
fn start_of_ending(name: [Text]) -> Int? {
  for start in 1..name.size {
    if endings.has(name[start..].join("")) { return start }
  }

  none
}

// A text's letters and digits, and some places in them.
data Lettering {
  letters: Text = "",
  starts: List<Int> = [],          // where a word starts
  stops: Set<Int> = Set(),         // where a word stops
  mid_initials: Set<Int> = Set(),  // between two initials
  breaks: Set<Int> = Set(),        // at any gap but those in "S.A." and "A/S"
}

fn Lettering.of(written: [Part]) -> Lettering {
  var found = Lettering {}
  for part in written {
    at = found.letters.size
    match part.link {
      :new_word => {
        found.starts.push(at)
        found.stops.add(at)
      }
      :initial => found.mid_initials.add(at)

      // "Haven's" names Haven, but "haven't" doesn't.
      :contraction => if part.letters != "t" { found.stops.add(at) }
    }

    if part.gap is not ("." | "/") { found.breaks.add(at) }
    found.letters.add(part.letters)
  }

  found.stops.add(found.letters.size)
  found
}

fn Lettering.as_one_word(take self) -> Lettering {
  Lettering { ..self, starts: [0], stops: Set.of([@letters.size]), breaks: Set() }
}

// Initials only have an ending in them if a whole name comes before it. So "B.M.W.A.G." names
// B.M.W., but "T.S.A." doesn't name T Corp.
fn Lettering.has_name(self, spelled: [Text]) -> Bool {
  for start in @starts {
    var rest = @letters[start..]
    loop {
      for dropped, name in spelled {
        stop = @letters.size - (rest.strip_prefix(name) else continue).size
        if (dropped == 0 or not @mid_initials.has(stop)) and @has_only_endings(stop) { return true }
      }

      rest = rest.strip_prefix("the") else break
    }
  }

  false
}

// Returns whether nothing but endings is left of a word. The same letters can be split into endings
// in very many ways, so each place is tried once.
fn Lettering.has_only_endings(self, from: Int) -> Bool {
  var reached = Set.of([from]), done = 0
  while done < reached.size {
    at = copy reached.key_at(done)
    done += 1
    if @stops.has(at) { return true }

    // The s of "Dunes as" doesn't begin "S.A.S."
    if @breaks.has(at + 1) { continue }
    for ending in endings {
      if @letters[at..].starts_with(ending) { reached.add(at + ending.size) }
    }
  }

  false
}

// "T.S.A." and "can't" are each one word, of several parts.
type Link = new_word | initial | contraction

// A run of letters and digits, in lower case and without accents. `gap` is what comes before it.
data Part { gap: Text, letters: Text, has_capital: Bool, link: Link = :new_word }

fn whole_words(written: [Part]) -> List<Text> {
  var found = List<Text>()
  for part in written {
    if part.link is :new_word { found.push("") }
    found[found.size - 1].add(part.letters)
  }

  found
}

fn parts(text: Str) -> List<Part> {
  var found = List<Part>(), rest = text
  while not rest.is_empty() {
    (gap, after_gap) = unicode.split_prefix_where(rest, char => not is_in_word(char))
    (run, after_run) = unicode.split_prefix_where(after_gap, is_in_word)
    has_capital = run != unicode.lower(run)
    for at, letters in words(run) {
      found.push(Part { gap: if at == 0 { gap } else { "" }, letters, has_capital })
    }

    rest = after_run
  }

  for at in 1..found.size {
    if are_initials(found[at - 1], found[at]) {
      found[at].link = :initial
    } else if are_contracted(found[at - 1], found[at]) {
      // In "dell'S.A.S.", the S begins a word.
      begins_initials = found.get(at + 1) is some(next) and are_initials(found[at], next)
      if not begins_initials { found[at].link = :contraction }
    }
  }

  found
}

fn are_initials(part: Part, next: Part) -> Bool {
  next.gap == "." and is_one_letter(part.letters) and is_one_letter(next.letters)
}

// Only a script that has capitals has initials.
fn is_one_letter(letters: Str) -> Bool {
  letters.char_count() == 1 and unicode.upper(letters) != letters
}

// In "d'S Group", it's the first part that's been shortened.
fn are_contracted(part: Part, next: Part) -> Bool {
  apostrophes.has(next.gap.strip_prefix(".") else next.gap)
    and contractions.has(next.letters)
    and not (part.letters is "d" | "l" and next.has_capital)
}
