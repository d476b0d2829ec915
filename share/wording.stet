// Comparing what people have written, word by word.
import text_search

// People usually leave these off when they mention a company.
const legal_forms: List<Text> = ["ag", "bv", "co", "corp", "gmbh", "inc", "llc", "ltd", "plc", "sa"]

const filler_words: List<Text> = [
  "add", "all", "and", "any", "are", "can", "for", "from", "have", "into", "let", "need", "not",
  "our", "please", "that", "the", "this", "want", "when", "with",
]

// Returns whether `text` has the company's name, as whole words and in any case.
pub fn mentions(text: Str, company_name: Str) -> Bool {
  var name = words(company_name)
  while name.size > 1 and legal_forms.has(name[name.size - 1]) { name.truncate(name.size - 1) }
  not name.is_empty() and " {words(text).join(" ")} ".contains(" {name.join(" ")} ")
}

// Counts the telling words that two titles share, to suggest which may be duplicates.
pub fn likeness(title: Str, other_title: Str) -> Int {
  keywords(title).intersection(keywords(other_title)).size
}

fn keywords(title: Str) -> Set<Text> {
  telling = words(title).filter(word => word.size > 2 and not filler_words.has(word))
  Set.of(telling.map(word => Text(word.strip_suffix("s") else word)))
}

// Returns the words in lower case, without accents or punctuation.
fn words(text: Str) -> List<Text> {
  var spaced = ""
  for char in text_search.fold(text).chars {
    spaced.push_char(if is_separator(char) { ' ' } else { char })
  }

  spaced.words().list().map(word => Text(word))
}

// These ranges are ASCII's punctuation, Latin-1's, and Unicode's spaces, dashes and quotes.
fn is_separator(char: Char) -> Bool {
  char is '!'..='/' | ':'..='@' | '['..='`' | '{'..='¿' | '\u{2000}'..='\u{206f}'
}

expect mentions("For ACME’s warehouse", "Acme, Inc.")
expect mentions("Café Olé-style menus", "cafe ole")
expect mentions("Ask\nHarbor  Freight.", "Harbor Freight")
expect not mentions("Discover more", "Cove")
expect not mentions("Freight labels", "Harbor Freight")
expect not mentions("", "!!!")

expect likeness("Export invoices to CSV", "CSV invoice export, please") == 3
expect likeness("Add a theme for the app", "Add an export for the audit") == 0
