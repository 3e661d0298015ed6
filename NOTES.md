# Notes

## Open questions
- **May the library still answer a follow-up whose lead's answer is for a single buyer?** Yes, if it
  has an answer for that context, since a context is made of words alone and the ticket only covers
  what's answered or confirmed. So an "ACME-4471" that entered the library before rule 17 goes on
  being reused until someone withdraws it.

## Rules that must always hold
1. A question skips an expert only if an identical one has an unexpired, approved answer for the
   same product and region. Here and below, questions are identical only if their contexts are the
   same too, or neither has one.
2. Each of the buyer's questions, follow-ups too, is in the reply exactly once, in the buyer's order,
   under its original number.
3. A question never returns to an expert who passed it on, and nor does a part of it.
4. Only the expert who has claimed a question can answer it, and nobody takes it from them while
   their claim lasts, unless they lose the subject or the questionnaire is deleted.
5. An answer's words, author and date are never changed, and nor is a person's name. A withdrawn
   answer stays withdrawn, and its copies aren't confirmed again for that product and region, or if
   it was withdrawn for only one question, for that question there. One that's outside the library
   never enters it later.
6. A reply isn't called complete while any part of a question lacks a valid answer.
7. A question that has a valid answer is never reopened, and nor is one that has been split. A stale
   answer isn't valid.
8. Every question has at least one part in the reply, and a part's answer was approved for exactly
   its wording, product and region.
9. Only the admin, a salesperson or an expert in its subject changes a question's task. Someone who
   stops being a salesperson can't recheck, move or delete what they uploaded.
10. Once a withdrawal has finished, no duplicate that the named answer had is valid in any reply.
11. A withdrawal for only one question changes no answer to another question, and no withdrawal
    changes an answer for another product or region.
12. Confirming an answer for a different question never lets someone withdraw that answer.
13. A follow-up's answer is valid in a reply only if its lead is complete, and an expert approved it
    in exactly that context.
14. No follow-up is blocked while its lead is complete.
15. An answer and the claims on follow-ups that come with it are saved together, or not at all.
16. An expert can answer each task in `follow_ups` straight away, if nothing else has changed.
17. An answer that's given under a single buyer's answer never enters the library.
18. No new part starts with the words that mark a follow-up, unless it's a follow-up's first part.
19. While the library has a valid answer to a question, which may be confirmed there, that's the
    suggestion of every identical task that needs an expert, and no other words are confirmed for one.
20. Confirming never brings back words that were withdrawn for that question, unless they were for a
    single buyer, or have been typed afresh for it.
21. A refused withdrawal withdraws nothing.

## Other rules
- Identical questions can still need different answers. The expert who answers decides: an answer
  marked `is_reusable: false` is never used again.
- An "If so" follows the nearest earlier question that doesn't start with such words, whatever that
  one's own `follows` says. So "Which cipher?" can be its lead, and an "If yes" with `"follows": ""`
  can't.
- An expert who takes the follow-ups with their answer gets at most 25, the first in the buyer's
  order, whatever their depth. All that are waiting in their subjects are sorted again, even those
  past the 25th, and those that they once passed on, which they don't get.
- Taking follow-ups goes by the status that a task shows. So one whose claim has run out is sorted
  and taken, and a `stranded` one is left for a recheck, even if the library could answer it.
- A context is made of words alone. If a lead is answered again with the same text, by anyone, its
  follow-ups' answers are valid again, and claims on them can be used again.
- A follow-up whose claim has run out is `blocked` while its lead is incomplete, and one whose claim
  lasts stays `claimed`.
- While a follow-up is blocked it has no context, so only a plain withdrawal of a copy keeps a
  suggestion from it.
- Only a follow-up has the fields `follows` and `lead_answers`. The latter lists the lead's valid
  answers as they are now, so it may be short or empty for a task that was claimed earlier.
- Questionnaires and answers from before there were follow-ups have no leads, whatever their words.
- If an answer expires before the reply is sent, the reply marks it as expired, and isn't complete
  until the salesperson has had it rechecked.
- An answer is approved by the expert who writes or confirms it, with no second reviewer. It lasts a
  year unless they say otherwise.
- A question that every expert in its subject has passed on is shown as stranded, until it's moved
  to another subject or the subject gets a new expert.
- Passing a question on doesn't cover the same words under another number or from another buyer.
  They're another question, and may go to that expert.
- Every colleague can read every questionnaire, since experts need the questions around their own.
- Wordings are the same if they differ only in spaces and line breaks. Case and punctuation count.
- Products and regions are free text, compared and shown in lower case. No region includes another.
- A buyer's numbers are any text, and may repeat, as when each section starts again at 1.
- Wording is similar if 60% of the meaningful words are shared. Filler words and endings are
  English ones, and a language without spaces only matches whole phrases.
- The closest wording is suggested. Ties go to the closest lead, the context that the follow-up has
  as it's sorted, identical wording, the same product, the same region and the latest expiry, in that
  order. A blocked follow-up has no context, and keeps its suggestion until it's sorted again.
- In a longer chain, only the nearest leads have to be similar for an answer to be suggested.
- A question's subject is the one in the upload, or else the one that its lead got then, or else its
  suggested answer's, or else the one with most of its keywords, or else `general`. A part starts in
  its whole question's subject.
- The newest reusable answer to a question replaces the one before, which doesn't come back if the
  newer one expires or is withdrawn. Replies that already have the older one keep it.
- A confirmed answer keeps its first author and date, and also shows who confirmed it and when. It
  has its own expiry, and is reused for its new wording, product and region.
- An expert may confirm any answer that's in the library, but not one that was for a single buyer,
  or has been withdrawn, or replaced by different words, or that rule 5, 19 or 20 keeps out. Rule 19
  also refuses a confirmation that would be for a single buyer, and comes after every other refusal.
- Words aren't suggested where rule 5 or 20 keeps them out. A task that had them as its suggestion
  shows none, unless rule 19 gives it one, and is still sorted as `confirm` until a recheck.
- Words are afresh if they were typed for that very question, product and region, after their latest
  withdrawal there. That lets in only the new answer and its copies. An older answer with those words
  that the withdrawal spared is still reused, but is neither suggested nor confirmed there.
- Confirming words that rule 20 keeps out gets `withdrawn` and not `not_current`, even if it names the
  withdrawn answer itself.
- A duplicate's confirmations are those that go back to it as their original, and those for which an
  expert named it. Confirmations from before the latter was recorded count as their original's.
- An answer may be withdrawn by whoever approved it, an expert in its subject, or the admin. They
  need no right to its duplicates.
- If a confirmation's original is for another product or region, withdrawing it plainly also takes
  the right to each copy in its own product and region that it was confirmed from, directly or not.
- If a plainly withdrawn duplicate was a confirmation, its original stays valid, and is still reused.
  But by rule 5 it's no longer suggested or confirmed for that product and region.
- Withdrawing an answer that went with another one is a repeat, if all of its copies have gone too.
  It reaches the duplicates that there were when it went, and spares words written since.
- A withdrawal of more than 500 answers is made in several steps, the named one last. Its first step
  uses up its `Idempotency-Key`. A repeat, with that key or without, takes the steps that are left,
  and leaves alone words that were written afresh after it had finished.
- A withdrawal gets a 5xx if its caller loses the right, or their session, after its first step.
- A plain withdrawal that follows a narrow one isn't a repeat, so it also takes words that were
  written afresh between them. A narrow one that follows a plain one is a repeat.
- A withdrawal from before duplicates were covered stays as it was until it's repeated. That reaches
  only the duplicates that are older than the named answer and have left the library, since the data
  doesn't say when it was made, or whether the answer was for a single buyer. For rule 20, it counts
  as a reusable answer that was withdrawn as soon as it was given.
- An expert whose three days are up can still answer, until someone else claims or moves the
  question, or a recheck answers it from the library.
- An expert who loses a subject or is dismissed gives up their claims in it at once.
- A split gets `dependent_part` only if nothing else refuses it, and that names the first such part.
- A split isn't remembered for the next buyer, but the answers to its parts are.
- Subjects can't be removed, and a dismissed person's name can't be given to anyone else.
