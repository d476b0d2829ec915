// Comparing what people have written, word by word.
import text_search
import unicode

// People usually leave these off when they mention a company. Each is written without its dots and
// spaces, so "sa" also stands for "S.A.", and "andco" for "and Co".
const endings: List<Text> = [
  "ab", "ag", "aktiebolag", "aktiengesellschaft", "andco", "andcompany", "aps", "as", "asa", "bhd",
  "bv", "cie", "co", "company", "corp", "corporation", "gmbh", "group", "holding", "holdings",
  "inc", "incorporated", "kg", "kk", "limited", "limitedliabilitycompany",
  "limitedliabilitypartnership", "llc", "llp", "lp", "ltd", "ltda", "nv", "oy", "oyj",
  "partnership", "pbc", "plc", "pllc", "privatelimited", "proprietarylimited", "pte", "pty",
  "publiclimitedcompany", "pvt", "sa", "sarl", "sas", "sdn", "se", "sl", "societeanonyme", "spa",
  "spzoo", "srl", "sro", "ug",
]

// "&" may be left out or spelled out.
const ampersands: List<Text> = [" ", " and "]

const filler_words: List<Text> = [
  "add", "all", "and", "any", "are", "can", "for", "from", "have", "into", "let", "need", "not",
  "our", "please", "that", "the", "this", "want", "when", "with",
]

// Returns false for text that has only spaces, and characters that Unicode ignores by default.
pub fn is_visible(text: Str) -> Bool {
  for char in text.chars {
    if not char.is_space() and not unicode.is_default_ignorable(char) { return true }
  }

  false
}

// Returns whether `text` has the company's name, as whole words, in any case and with any spacing.
pub fn mentions(text: Str, company_name: Str) -> Bool {
  if words(company_name).is_empty() { return text.contains(company_name) }
  ampersands.any(ampersand => {
    written = words(text.replace("&", ampersand))
    spellings(company_name.replace("&", ampersand)).any(name => spells(written, name))
  })
}

// Returns whether two names differ only in how they're written, or in an ending.
pub fn is_same_company(name: Str, other_name: Str) -> Bool {
  ampersands.any(ampersand => {
    others = spellings(other_name.replace("&", ampersand))
    spellings(name.replace("&", ampersand)).any(it => not it.is_empty() and others.has(it))
  })
}

// Returns a name's letters without a leading "The", and then again as each ending is dropped. It
// never drops the only word left.
fn spellings(company_name: Str) -> List<Text> {
  var name = words(company_name)
  if name.size > 1 and name[0] == "the" { name.remove(0) }
  var found: List<Text> = [name.join("")]
  while start_of_ending(name) is some(start) {
    name.truncate(start)
    found.push(name.join(""))
  }

  found
}

// Returns whether some run of these words has just those letters.
fn spells(written: [Text], letters: Str) -> Bool {
  for start in 0..written.size {
    var rest = letters
    for word in written[start..] {
      rest = rest.strip_prefix(word) else break
      if rest.is_empty() { return true }
    }
  }

  false
}

// Finds the longest ending, which may be several words.
fn start_of_ending(name: [Text]) -> Int? {
  for start in 1..name.size {
    if endings.has(name[start..].join("")) { return start }
  }

  none
}

// Counts the telling words that two titles share, to suggest which may be duplicates.
pub fn likeness(title: Str, other_title: Str) -> Int {
  keywords(title).intersection(keywords(other_title)).size
}

// The same for whichever one of several titles shares the most.
pub fn best_likeness(title: Str, other_titles: [Text]) -> Int {
  wanted = keywords(title)
  other_titles.map(other => wanted.intersection(keywords(other)).size).max() else 0
}

fn keywords(title: Str) -> Set<Text> {
  telling = words(title).filter(word => word.size > 2 and not filler_words.has(word))
  Set.of(telling.map(word => Text(word.strip_suffix("s") else word)))
}

// Returns the words in lower case, without accents, punctuation or symbols.
fn words(text: Str) -> List<Text> {
  var spaced = ""
  for char in text.chars {
    if not unicode.is_word_char(char) or unicode.is_default_ignorable(char) {
      spaced.push(' ')
    } else if may_be_a_whole_word(char) {
      spaced.add(" {char} ")
    } else {
      spaced.push_char(char)
    }
  }

  text_search.fold(spaced).words().list().map(word => Text(word))
}

// These scripts put no space after a name.
fn may_be_a_whole_word(char: Char) -> Bool {
  unicode.script(char) is :han | :hiragana | :katakana | :hangul | :thai | :lao | :khmer | :myanmar
}

expect mentions("For ACME’s warehouse", "Acme, Inc.")
expect mentions("Café Olé-style menus", "cafe ole")
expect mentions("Ask\nHarbor  Freight.", "Harbor Freight")
expect not mentions("Discover more", "Cove")
expect not mentions("Freight labels", "Harbor Freight")
expect not mentions("", "!!!")

expect likeness("Export invoices to CSV", "CSV invoice export, please") == 3
expect likeness("Add a theme for the app", "Add an export for the audit") == 0
expect best_likeness("payroll wage chart", ["Payroll export", "Wage file"]) == 1
expect best_likeness("payroll wage chart", ["Cost graphs", "Wage chart", "Wage file"]) == 2
