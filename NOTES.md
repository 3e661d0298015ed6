# Notes

## Open questions
- **Can identical words mean different things?** "If yes, please describe" does. The spec lets an
  identical question skip an expert, so the expert who answers decides: an answer marked
  `is_reusable: false` is never used again.
- **What if an answer expires before the reply is sent?** It was good when it was reused, but the
  buyer would get a stale one. The reply marks it as outdated and isn't complete until the
  salesperson has had it rechecked.
- **Who approves an answer, and for how long?** The expert who writes or confirms it, with no second
  reviewer. It lasts a year unless they say otherwise.
- **What if every expert in a subject has passed a question on?** It can't go back to any of them,
  so it's shown as stranded until it's moved to another subject or the subject gets a new expert.
- **Are questionnaires confidential within the company?** They're taken not to be. Every colleague
  can read them all, since experts need the questions around their own.

## Rules that must always hold
1. A question skips an expert only if an identical one has an unexpired, approved answer for the
   same product and region.
2. Each of the buyer's questions is in the reply exactly once, in the buyer's order, under its
   original number.
3. A question never returns to an expert who passed it on, and nor does a part of it.
4. Only the expert who has claimed a question can answer it, and nobody takes it from them while
   their claim lasts.
5. An answer's words, author and date are never changed.
6. A reply isn't called complete while any part of a question lacks a valid answer.
