// Comparing the wording of questions.
import unicode

// Two questions are identical if this returns the same text for both. It evens out spaces and line
// breaks, and nothing else, since case and punctuation can change the meaning, as in "US" and "us".
pub fn tidy(text: Str) -> Text { unicode.words(text).join(" ") }

// A product's or a region's name, in the form that's stored and compared.
pub fn label(name: Str) -> Text { unicode.lower(tidy(name)) }

// A tidy wording as it goes in an index's key. The store takes two bytes for U+0000 or U+0001,
// which could make a key too long. A tidy wording has no tabs or line breaks, so those stand in.
pub fn key(tidied: Str) -> Text { tidied.replace("\u{0}", "\t").replace("\u{1}", "\n") }

expect tidy(" Is data\n\tkept in the\u{a0}US? ") == "Is data kept in the US?"
expect label(" North  America") == "north america"
