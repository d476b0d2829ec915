// How alike two titles are, for suggesting which requests may be duplicates.
import ./words { words }

const filler_words: List<Text> = [
  "add", "all", "and", "any", "are", "can", "for", "from", "have", "into", "let", "need", "not",
  "our", "please", "that", "the", "this", "want", "when", "with",
]

// Counts the telling words that two titles share.
pub fn likeness(title: Str, other_title: Str) -> Int {
  keywords(title).intersection(keywords(other_title)).size
}

// The same for whichever one of several titles shares the most.
pub fn best_likeness(title: Str, other_titles: [Text]) -> Int {
  wanted = keywords(title)
  other_titles.map(other => wanted.intersection(keywords(other)).size).max() else 0
}

fn keywords(title: Str) -> Set<Text> {
  telling = words(title).filter(word => word.size > 2 and not filler_words.has(word))
  Set.of(telling.map(word => Text(word.strip_suffix("s") else word)))
}

expect likeness("Export invoices to CSV", "CSV invoice export, please") == 3
expect likeness("Add a theme for the app", "Add an export for the audit") == 0
expect best_likeness("payroll wage chart", ["Payroll export", "Wage file"]) == 1
expect best_likeness("payroll wage chart", ["Cost graphs", "Wage chart", "Wage file"]) == 2
