const yes = Exchange { wording: "B?", text: "Yes.", context: "c" }

// Stored answers have these digests, so a different one would make all of them stale.
test "a digest stays the same from one release to the next" {
  expect under("A?", [yes]) == "2ad87ba1bbf35961458aa0cbaae6bcd8a4c609e0ead3e68b7305b5f48f93a283"
}

test "any difference in a lead's wording, parts, answers or context makes another context" {
  no = Exchange { ..yes, text: "No." }
  contexts: List<Context> = [
    no_context,
    under("A?", [yes]),
    under("a?", [yes]),
    under("A?", [no]),
    under("A?", [Exchange { ..yes, wording: "C?" }]),
    under("A?", [Exchange { ..yes, context: no_context }]),
    under("A?", [Exchange { ..yes, wording: "B?Yes", text: "." }]),
    under("A?", [yes, no]),
    under("A?", [no, yes]),
  ]

  expect Set.of(contexts).size == contexts.size
}
