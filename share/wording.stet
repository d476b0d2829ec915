// Comparing what people have written, word by word.
import text_search

// People usually leave these off when they mention a company. Each is written without its dots and
// spaces, so "sa" also stands for "S.A.", and "andco" for "and Co".
const endings: List<Text> = [
  "ab", "ag", "aktiebolag", "aktiengesellschaft", "andco", "andcompany", "aps", "as", "asa", "bhd",
  "bv", "cie", "co", "company", "corp", "corporation", "gmbh", "group", "holding", "holdings",
  "inc", "incorporated", "kg", "kk", "limited", "limitedliabilitycompany",
  "limitedliabilitypartnership", "llc", "llp", "lp", "ltd", "ltda", "nv", "oy", "oyj",
  "partnership", "pbc", "plc", "pllc", "privatelimited", "proprietarylimited", "pte", "pty",
  "publiclimitedcompany", "pvt", "sa", "sarl", "sas", "sdn", "se", "sl", "societeanonyme", "spa",
  "spzoo", "srl", "sro", "ug",
]

const filler_words: List<Text> = [
  "add", "all", "and", "any", "are", "can", "for", "from", "have", "into", "let", "need", "not",
  "our", "please", "that", "the", "this", "want", "when", "with",
]

// Returns whether `text` has the company's name, as whole words and in any case.
pub fn mentions(text: Str, company_name: Str) -> Bool {
  name = short_name(company_name)
  not name.is_empty() and " {words(text).join(" ")} ".contains(" {name.join(" ")} ")
}

// Returns a name's words, without its endings or a leading "The". It never drops the only one left.
fn short_name(company_name: Str) -> List<Text> {
  var name = words(company_name)
  if name.size > 1 and name[0] == "the" { name.remove(0) }
  while start_of_ending(name) is some(start) { name.truncate(start) }
  name
}

// Finds the longest ending, which may be several words.
fn start_of_ending(name: [Text]) -> Int? {
  for start in 1..name.size {
    if endings.has(name[start..].join("")) { return start }
  }

  none
}

// Counts the telling words that two titles share, to suggest which may be duplicates.
pub fn likeness(title: Str, other_title: Str) -> Int {
  keywords(title).intersection(keywords(other_title)).size
}

fn keywords(title: Str) -> Set<Text> {
  telling = words(title).filter(word => word.size > 2 and not filler_words.has(word))
  Set.of(telling.map(word => Text(word.strip_suffix("s") else word)))
}

// Returns the words in lower case, without accents or punctuation.
fn words(text: Str) -> List<Text> {
  var spaced = ""
  for char in text_search.fold(text).chars {
    spaced.push_char(if is_separator(char) { ' ' } else { char })
  }

  spaced.words().list().map(word => Text(word))
}

// These ranges are ASCII's punctuation, Latin-1's, and Unicode's spaces, dashes and quotes.
fn is_separator(char: Char) -> Bool {
  char is '!'..='/' | ':'..='@' | '['..='`' | '{'..='¿' | '\u{2000}'..='\u{206f}'
}

expect mentions("For ACME’s warehouse", "Acme, Inc.")
expect mentions("Café Olé-style menus", "cafe ole")
expect mentions("Ask\nHarbor  Freight.", "Harbor Freight")
expect not mentions("Discover more", "Cove")
expect not mentions("Freight labels", "Harbor Freight")
expect not mentions("", "!!!")

expect likeness("Export invoices to CSV", "CSV invoice export, please") == 3
expect likeness("Add a theme for the app", "Add an export for the audit") == 0
