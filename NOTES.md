# Notes

README.md explains the terms.

## Rules that must always hold
1. A question skips an expert only if an identical one has an unexpired, approved answer for the
   same product and region.
2. Each of the buyer's questions is in the reply exactly once, in the buyer's order, under its
   original number. It has at least one part, and a part's answer was approved for exactly its
   wording, product and region.
3. A reply isn't called complete while any part of a question lacks a valid answer. A follow-up's
   answer is valid only if its lead is complete, and an expert approved it in exactly that context.
4. A question that has a valid answer is never reopened, and nor is one that has been split.
5. A question never returns to an expert who passed it on, and nor does a part of it.
6. Only the expert who has claimed a question can answer it, and nobody takes it from them while
   their claim lasts, unless they lose the subject or the questionnaire is deleted.
7. Only the admin, a salesperson or an expert in its subject changes a question's task. Someone who
   stops being a salesperson can't recheck, move or delete what they uploaded.
8. An answer's words, author and date are never changed, and nor is a person's name.
9. An answer that's outside the library never enters it later, and one that's given under a single
   buyer's answer never enters it at all.
10. While the library has a valid answer to a question, which may be confirmed there, that's the
    suggestion of every identical task that needs an expert, and no other words are confirmed for one.
11. No follow-up is blocked while its lead is complete.
12. No new part starts with the words that mark a follow-up, unless it's a follow-up's first part.
13. An answer and the claims on follow-ups that come with it are saved together, or not at all. Its
    expert can answer each of those straight away, if nothing else has changed.
14. A withdrawn answer stays withdrawn, and confirming never brings it back. Its copies aren't
    confirmed for that product and region, or after a narrow withdrawal, for its question there.
    Unless it was for a single buyer, nor are the same words from any other answer confirmed for that
    question there, except those that have been typed afresh for it.
15. A refused withdrawal withdraws nothing. Once one has finished, no duplicate that the named answer
    had is valid in any reply.
16. A narrow withdrawal changes no answer to another question, and no withdrawal changes an answer
    for another product or region.
17. Confirming an answer for a different question never lets someone withdraw that answer.

## Other rules

### Uploads and subjects
- Products and regions are free text, compared and shown in lower case. No region includes another.
- A buyer's numbers are any text, and may repeat, as when each section starts again at 1.
- A question's subject is the one in the upload, or else the one that its lead got then, or else its
  suggested answer's, or else the one with most of its keywords, or else `general`. A part starts in
  its whole question's subject.
- Subjects can't be removed, and a dismissed person's name can't be given to anyone else.

### Claims and splits
- An expert whose three days are up can still answer, until someone else claims or moves the
  question, or a recheck answers it from the library.
- An expert who loses a subject or is dismissed gives up their claims in it at once.
- Passing a question on doesn't cover the same words under another number or from another buyer.
  They're another question, and may go to that expert.
- A split gets `dependent_part` only if nothing else refuses it, and that names the first such part.
- A split isn't remembered for the next buyer, but the answers to its parts are.

### Suggestions
- Wording is similar if 60% of the meaningful words are shared. Filler words and endings are
  English ones, and a language without spaces only matches whole phrases.
- A follow-up's suggestion is an answer to a similar follow-up of a similar lead. In a longer chain,
  only the nearest leads have to be similar.
- The closest wording is suggested. Ties go to the closest lead, the context that the follow-up has
  as it's sorted, identical wording, the same product, the same region and the latest expiry, in that
  order.
- A blocked follow-up has no context, so only a plain withdrawal of a copy bars a suggestion from it.
  It keeps its suggestion until it's sorted again.
- A task that gets its suggestion by rule 10 keeps its `sorted_as`, status and holder.
- A task whose suggestion a withdrawal has barred shows none, unless rule 10 gives it one, and is
  still sorted as `confirm` until a recheck.

### Answering and confirming
- An answer is approved by the expert who writes or confirms it, with no second reviewer.
- The newest reusable answer to a question replaces the one before, which doesn't come back if the
  newer one expires or is withdrawn. Replies that already have the older one keep it.
- A confirmed answer has its own expiry, and is reused for its new wording, product and region.
- A confirmation gets the first of these refusals that applies:
  1. `withdrawn`, if rule 14 bars the words from this very question.
  2. `not_current`, if the named answer was for a single buyer, or has been withdrawn, or replaced
     by different words.
  3. `withdrawn`, if one of its copies was withdrawn plainly for this product and region.
  4. `already_answered`, by rule 10, even if the confirmation would be for a single buyer.

### Follow-ups
- Without `follows`, only a question's first two words count. So other languages, "(If yes) …" and
  "a) If yes, …" are missed, and "If no one is on call, who answers?" is taken for a follow-up.
- No numbers in the text are read, so "If yes to 3, …" follows the question before it. Several in a
  row all follow the same lead, and never each other.
- Nor is the lead's answer read, so an expert still has to write "Not applicable."
- An "If so" takes its lead by that question's words, whatever its `follows` says. So "Which cipher?"
  can be its lead, and an "If yes" with `"follows": ""` can't.
- A context is made of words alone. If a lead is answered again with the same text, by anyone, its
  follow-ups' answers are valid again, and claims on them can be used again. But a recheck in between
  reopens the follow-ups, and so drops an answer that was for a single buyer.
- The library still answers a follow-up whose lead's answer is for a single buyer, if it has an answer
  for that context. So an "ACME-4471" that entered the library before rule 9 kept such answers out
  goes on being reused until someone withdraws it.
- A follow-up whose claim has run out is `blocked` while its lead is incomplete, and one whose claim
  lasts stays `claimed`.
- `lead_answers` lists the lead's valid answers as they are now, so it may be short or empty for a
  task that was claimed earlier.
- An expert who takes the follow-ups gets the first ones in the buyer's order, whatever their depth.
  All that are waiting in their subjects are sorted again, even those that they don't get.
- Taking covers a follow-up whose claim has run out. A `stranded` or an `outdated` one is left for a
  recheck, even if the library could answer it.

### Withdrawals
- Words are afresh if they were typed for that very question, product and region, after their latest
  withdrawal there. An older answer with those words that the withdrawal spared is still reused, but
  is neither suggested nor confirmed there.
- A duplicate's confirmations are those that go back to it as their original, and those for which an
  expert named it. Confirmations from before the latter was recorded count as their original's.
- If a confirmation's original is for another product or region, withdrawing it plainly also takes
  the right to each copy in its own product and region that it was confirmed from, directly or not.
- If a plainly withdrawn duplicate was a confirmation, its original stays valid, and is still reused.
  But by rule 14 it's no longer suggested or confirmed for that product and region.
- Withdrawing an answer again is a repeat, and so is withdrawing one that went with another, if all of
  its copies have gone too. A repeat reaches the duplicates that there were when the answer went, and
  spares words written since.
- A plain withdrawal that follows a narrow one isn't a repeat, so it also takes words that were
  written afresh between them. A narrow one that follows a plain one is a repeat.
- A withdrawal of more than 500 answers is made in several steps, the named one last. Its first step
  uses up its `Idempotency-Key`, and it gets a 5xx if its caller loses the right, or their session,
  after that. A repeat, with that key or without, takes the steps that are left.
- For a withdrawal from before duplicates were covered, the data doesn't say when it was made, or
  whether the answer was for a single buyer. So a repeat reaches only the duplicates that are older
  than the named answer and have left the library. For rule 14, it counts as a reusable answer that
  was withdrawn as soon as it was given.
