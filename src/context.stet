// A follow-up's context is everything that was asked and answered above it. That can come to
// megabytes, and thousands of answers may share it, so it's stored and compared as a digest.
import codec
import sha256 { Sha256 }

pub type Context = Text

// What a question has if it isn't a follow-up.
pub const no_context: Context = ""

// One part of a lead, with its answer's text and the context in which that was approved. In a
// complete lead, that's the lead's own context.
pub data Exchange { wording: Text, text: Text, context: Context = no_context }

// The context that a complete lead gives its follow-ups.
pub fn under(lead_wording: Str, parts: [Exchange]) -> Context {
  var hash = Sha256.new()
  add_text(edit hash, lead_wording)
  for part in parts {
    add_text(edit hash, part.wording)
    add_text(edit hash, part.text)
    add_text(edit hash, part.context)
  }

  codec.hex(hash.digest())
}

// The size keeps two texts from running together.
fn add_text(edit hash: Sha256, text: Str) {
  hash.add("{text.size}:")
  hash.add(text)
}
