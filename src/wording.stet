// Comparing the wording of questions.
import unicode

// Two questions are identical if this returns the same text for both. It evens out spaces and line
// breaks, and nothing else, since case and punctuation can change the meaning, as in "US" and "us".
pub fn tidy(text: Str) -> Text { unicode.words(text).join(" ") }

// A product's or a region's name, in the form that's stored and compared.
pub fn label(name: Str) -> Text { unicode.lower(tidy(name)) }

expect tidy(" Is data\n\tkept in the\u{a0}US? ") == "Is data kept in the US?"
expect label(" North  America") == "north america"
