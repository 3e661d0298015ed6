# Reviews

## 2027-01-09, of 9459bfc

I read the source, and tried the built server. Unless a case says otherwise, uploads are for cloud
and eu with the subject security, and Eve is an expert in it. REST is "Do you encrypt data at
rest?", BREACH is "Have you had a data breach?", and DESCRIBE is "If yes, please describe."

These showed nothing wrong:

- About 60,000 random requests, from one caller and from eight at once, with six restarts after
  `kill -9`. They covered every action on a questionnaire, a task or an answer. I checked the reply's
  lines, the queue's counts, passes, and that nothing got a 5xx or was lost in a restart.
- Strangers, dismissed people, cancelled invitations, look-alike names, repeats with an
  `Idempotency-Key`, bad cursors, and text that's all U+0000 or invisible.
- An answer and a claim that run out under a lead, which is then rechecked and answered, taking the
  follow-ups. That was on a simulated clock.
- An upload of 2,000 questions against 50,000 answers, a queue of 200,000 tasks, and a withdrawal of
  30,000 confirmations. Each took under a second.

### Bugs, worst first

**1. An "If yes" that's split from a compound question gets another question's answer, with no expert.**

- Input: Acme asks "Do you encrypt data at rest? If yes, please describe." as one question. Eve
  splits it into REST and DESCRIBE, and answers "Yes." and "AES-256, with keys in an HSM." Birch asks
  "Have you had a data breach? If yes, please describe." She splits it into BREACH and DESCRIBE, and
  answers BREACH with "No."
- Right: Birch's DESCRIBE needs an expert, since nobody has described a breach. This is the very
  fault that the ticket on follow-ups (91a78ef) was filed to end. README.md's list of the ways in
  which a follow-up is missed doesn't have it, and a split takes no `follows`.
- Seen: the part is reused at once. Birch's reply has `is_complete: true`, and describes its breach
  as "AES-256, with keys in an HSM.", marked `valid`. Eve gets 409 `not_held` if she tries to answer
  the part. Withdrawing that answer, even for only this question, makes Acme's good reply incomplete.

**2. Withdrawn words are suggested and confirmed again for the very question that lost them.**

- Input: REST is uploaded for eu, and again for us. Eve types "Yes, with ROT13." for each. She
  withdraws the eu answer plainly, and the eu questionnaire is rechecked. She claims its REST, and
  confirms the suggestion.
- Right: no such suggestion, and 409 `withdrawn` for confirming the us answer there. NOTES.md's rule 5
  says that a withdrawn answer's "words aren't confirmed again for that product and region", and a
  later rule that they "aren't suggested or confirmed where they were withdrawn".
- Seen: the suggestion is "Yes, with ROT13.", with no sign that it was withdrawn here. Confirming
  gets 201, and the eu reply is complete, with those words `valid`.

**3. The keyword "IT" never matches.**

- Input: `PUT /subjects/it` with `{"keywords": ["IT"]}`, which gets 204. Then upload "Who runs your
  IT department?" with no subject, and with no similar answer in the library.
- Right: the subject `it`, which is "the one with most of its keywords" (NOTES.md).
- Seen: `general`. In the same upload, the keyword "HR" did file "Who runs HR?" under `hr`.

**4. An expert who holds very many long questions can't be dismissed.** This takes an extreme input.

- Input: nine uploads of 2,000 questions of 4,000 bytes. Eve claims them all, 200 at a time. The
  admin sends `DELETE /people/:id` for her.
- Right: 204, and she's shut out (README.md), and gives up her claims at once (NOTES.md).
- Seen: 413 `too_large`, and her token still works. Taking away her subjects also gets 413. With
  20,000 questions of ordinary length, dismissing her works.

### For the owner to decide

README.md or NOTES.md names each of these, and I tried each. The first four leave a wrong answer in a
reply that's called complete.

1. **Should a follow-up that isn't recognized be reused?** "Please explain." was answered "AES-256."
   under REST. Under BREACH, the next buyer got that with no expert.
2. **Should an "If yes" that comes after another be reused?** Acme asks REST, "If yes, do you rotate
   keys?" and "If yes, how often?" Birch asks REST, "If yes, is that audited?" and "If yes, how
   often?" Birch's last line got Acme's "Every 90 days.", though its audit's answer was "No."
3. **Should a reply show that the library has a newer answer?** Eve answers BREACH with "No." for
   Acme, and then "Yes, last week." for Birch. Acme's stays `valid`, even after a recheck.
4. **Should a plain withdrawal reach a duplicate's original?** Eve types "With ROT13." for "Is stored
   data encrypted at rest?", confirms it for one REST, and types it for another. Withdrawing the last
   takes both RESTs' answers, but the next buyer to ask the first question still gets those words.
5. **Should a recheck drop a follow-up's answer that was for a single buyer?** Its lead's "Yes." was
   withdrawn, rechecked and typed again. The follow-up was then `waiting` and fresh, even after a
   second recheck, and its text was no longer in the reply. NOTES.md says that its answer is "valid
   again", but the first recheck had already removed it.
6. **Should an expert reach another subject's answer through a duplicate?** Lee, who is in legal only,
   gets 403 for withdrawing Eve's answer to REST. If he holds a REST that was filed under legal, he can
   confirm her answer and withdraw that for only this question, which withdraws hers too.
7. **Should an ordinary bundle refresh a follow-up's suggestion?** Without `take_follow_ups` or a
   recheck, DESCRIBE came with `lead_answers` ["Yes."] and the suggestion "Not applicable.", which was
   approved under "No." A suggestion doesn't show the lead's answer that it was approved under.
