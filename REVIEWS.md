# Reviews

## 2027-01-09, of 9459bfc

I read the source, and tried the built server. Unless a case says otherwise, uploads are for cloud
and eu with the subject security, and Eve is an expert in it. REST is "Do you encrypt data at
rest?", BREACH is "Have you had a data breach?", and DESCRIBE is "If yes, please describe."

These showed nothing wrong:

- About 60,000 random requests, from one caller and from eight at once, with six restarts after
  `kill -9`. They covered every action on a questionnaire, a task or an answer. I checked the reply's
  lines, the queue's counts, passes, and that nothing got a 5xx or was lost in a restart.
- Strangers, dismissed people, cancelled invitations, look-alike names, repeats with an
  `Idempotency-Key`, bad cursors, and text that's all U+0000 or invisible.
- An answer and a claim that run out under a lead, which is then rechecked and answered, taking the
  follow-ups. That was on a simulated clock.
- An upload of 2,000 questions against 50,000 answers, a queue of 200,000 tasks, and a withdrawal of
  30,000 confirmations. Each took under a second.

### Bugs, worst first

**1. An "If yes" that's split from a compound question gets another question's answer, with no expert.**

- Input: Acme asks "Do you encrypt data at rest? If yes, please describe." as one question. Eve
  splits it into REST and DESCRIBE, and answers "Yes." and "AES-256, with keys in an HSM." Birch asks
  "Have you had a data breach? If yes, please describe." She splits it into BREACH and DESCRIBE, and
  answers BREACH with "No."
- Right: Birch's DESCRIBE needs an expert, since nobody has described a breach. This is the very
  fault that the ticket on follow-ups (91a78ef) was filed to end. README.md's list of the ways in
  which a follow-up is missed doesn't have it, and a split takes no `follows`.
- Seen: the part is reused at once. Birch's reply has `is_complete: true`, and describes its breach
  as "AES-256, with keys in an HSM.", marked `valid`. Eve gets 409 `not_held` if she tries to answer
  the part. Withdrawing that answer, even for only this question, makes Acme's good reply incomplete.

**2. Withdrawn words are suggested and confirmed again for the very question that lost them.**

- Input: REST is uploaded for eu, and again for us. Eve types "Yes, with ROT13." for each. She
  withdraws the eu answer plainly, and the eu questionnaire is rechecked. She claims its REST, and
  confirms the suggestion.
- Right: no such suggestion, and 409 `withdrawn` for confirming the us answer there. NOTES.md's rule 5
  says that a withdrawn answer's "words aren't confirmed again for that product and region", and a
  later rule that they "aren't suggested or confirmed where they were withdrawn".
- Seen: the suggestion is "Yes, with ROT13.", with no sign that it was withdrawn here. Confirming
  gets 201, and the eu reply is complete, with those words `valid`.

**3. The keyword "IT" never matches.**

- Input: `PUT /subjects/it` with `{"keywords": ["IT"]}`, which gets 204. Then upload "Who runs your
  IT department?" with no subject, and with no similar answer in the library.
- Right: the subject `it`, which is "the one with most of its keywords" (NOTES.md).
- Seen: `general`. In the same upload, the keyword "HR" did file "Who runs HR?" under `hr`.

**4. An expert who holds very many long questions can't be dismissed.** This takes an extreme input.

- Input: nine uploads of 2,000 questions of 4,000 bytes. Eve claims them all, 200 at a time. The
  admin sends `DELETE /people/:id` for her.
- Right: 204, and she's shut out (README.md), and gives up her claims at once (NOTES.md).
- Seen: 413 `too_large`, and her token still works. Taking away her subjects also gets 413. With
  20,000 questions of ordinary length, dismissing her works.

### For the owner to decide

README.md or NOTES.md names each of these, and I tried each. The first four leave a wrong answer in a
reply that's called complete.

1. **Should a follow-up that isn't recognized be reused?** "Please explain." was answered "AES-256."
   under REST. Under BREACH, the next buyer got that with no expert.
2. **Should an "If yes" that comes after another be reused?** Acme asks REST, "If yes, do you rotate
   keys?" and "If yes, how often?" Birch asks REST, "If yes, is that audited?" and "If yes, how
   often?" Birch's last line got Acme's "Every 90 days.", though its audit's answer was "No."
3. **Should a reply show that the library has a newer answer?** Eve answers BREACH with "No." for
   Acme, and then "Yes, last week." for Birch. Acme's stays `valid`, even after a recheck.
4. **Should a plain withdrawal reach a duplicate's original?** Eve types "With ROT13." for "Is stored
   data encrypted at rest?", confirms it for one REST, and types it for another. Withdrawing the last
   takes both RESTs' answers, but the next buyer to ask the first question still gets those words.
5. **Should a recheck drop a follow-up's answer that was for a single buyer?** Its lead's "Yes." was
   withdrawn, rechecked and typed again. The follow-up was then `waiting` and fresh, even after a
   second recheck, and its text was no longer in the reply. NOTES.md says that its answer is "valid
   again", but the first recheck had already removed it.
6. **Should an expert reach another subject's answer through a duplicate?** Lee, who is in legal only,
   gets 403 for withdrawing Eve's answer to REST. If he holds a REST that was filed under legal, he can
   confirm her answer and withdraw that for only this question, which withdraws hers too.
7. **Should an ordinary bundle refresh a follow-up's suggestion?** Without `take_follow_ups` or a
   recheck, DESCRIBE came with `lead_answers` ["Yes."] and the suggestion "Not applicable.", which was
   approved under "No." A suggestion doesn't show the lead's answer that it was approved under.

## 2027-01-09, second review, of fe6bd87

The code is the same as above, so that review's bugs and questions are still open. I read the source,
and tried the built server where that review hadn't. The names and defaults are the same, and STORED
is "Is stored data encrypted at rest?"

These showed nothing wrong:

- Upgrades. I built four earlier releases (72e3b72, aca979b, 1456d5b and f56e719), gave each random
  work, and opened its data with this one. Replies, tasks, queues and the library's newest 200 answers
  were unchanged, and more random work got no 5xx.
- The data folder, when it's linked, in use by another server, or has a file that's missing, cut short
  or damaged. The server read everything or refused to start, except that a journal that's cut short
  after `kill -9` loses its last writes. The log says so if the cut is inside one.
- Full memory. Writes that add data are refused, and a withdrawal and a dismissal still worked. With
  200 MB, deleting a 6 MB questionnaire got 507 until smaller ones had been deleted.
- On a simulated machine, a full disk, a clock that's set back between a withdrawal and its repeat,
  and an invitation that's renewed after 400 days.
- Inviting people again, names with spaces and accents, an `ADMIN_NAME` that a colleague has, and
  misspelled, null or repeated fields.
- An upload of 1,000 near-identical leads and their follow-ups against 50,000 such answers (1 s), one
  of 2,000 questions of 4,000 bytes against 20,000 as long (3 s), and a queue of 51,000 follow-ups.

### Bugs, worst first

**1. A large withdrawal that's refused still withdraws answers, for good.** This takes a withdrawal of
more than 500 answers, and a client's slip with `Idempotency-Key`.

- Input: Eve answers Acme's REST with "Yes.", and confirms that for Birch's 600 questions, "Do you
  encrypt store 0 at rest?" and so on. She also confirms it for "Do you encrypt data in transit?", and
  withdraws that confirmation with `only_this_question`, and the key `withdraw-` plus its id. She
  then withdraws it plainly, with the same key.
- Right: 409 `key_reused`, and nothing changes, which is what happens with 400 questions. A 4xx tells
  the caller that the request wasn't done, and a withdrawal can't be undone (NOTES.md, rule 5).
- Seen: 409 `key_reused`, but Acme's answer and 499 of Birch's are `withdrawn`, and the other 101 are
  `valid`. Repeating the request, as README.md advises for one that's cut short, gets 409 again and
  doesn't finish it. Sending it with no key does.
- An empty key does the same on a first request. Withdrawing Acme's answer with one gets 400
  `odd_key`, and 500 of Birch's answers are withdrawn.

**2. The keyword "cookie" doesn't match "cookies", nor the other way round.** This only misfiles a
question.

- Input: `PUT /subjects/privacy` with `{"keywords": ["cookie"]}`. Then upload "Which cookies do you
  set?" with no subject, and with no similar answer in the library.
- Right: `privacy`. NOTES.md says that the subject is "the one with most of its keywords", and that
  endings are English ones. "policy" does match "policies".
- Seen: `general`. Likewise "cookies" misses "Do you show a cookie banner?", "IP" misses "IPs", "log"
  misses "logging", and "scan" misses "scanning". In the other direction, "IT security" takes "Who
  runs building security?", and "C++" takes "Do you meet Article 6(1)(c)?"

### For the owner to decide

I tried each of these. The first three leave a wrong answer in a reply that's called complete.

1. **Should a follow-up be reused when its lead's answer was for a single buyer?** Acme asks "Do you
   already have a contract with us?" and "If yes, give its number." Eve answers "Yes." with
   `is_reusable: false`, and then "ACME-4471" with the defaults. Birch asks the same two, and she
   answers its lead in the same way, taking the follow-ups. She gets `[]`, and Birch's reply is
   complete, with Acme's number. NOTES.md says that a context is made of words alone.
2. **Should a task show that the library has answered it since it was sorted?** BREACH has "No." for
   us. Acme and Birch ask it for eu, and Eve answers Acme with "Yes, in May." Fay then claims Birch's,
   whose suggestion is still the "No." from us, with no sign of Eve's answer. Confirming it replaces
   Eve's in the library, and the next eu buyer gets "No." with no expert.
3. **Should a plain withdrawal reach a confirmation of a duplicate's confirmation?** Eve types "With
   ROT13." for REST in us. In eu she confirms that for REST, that confirmation for STORED, and STORED's
   for "Are backups encrypted at rest?" She also types the words for a second REST in eu, and
   withdraws that plainly. Both RESTs and STORED lose their answers, but the one on backups stays
   `valid`, and the next eu buyer gets it with no expert.
4. **How is an admin shut out, or their password changed?** Nothing does either, so a leaked password
   works for good. A new `ADMIN_PASSWORD` is ignored at a restart. A new `ADMIN_NAME` adds a second
   admin, but `DELETE /people/:id` and `POST /people/:id/invitation` on an admin get 403 `outranked`,
   whichever of them asks. README.md gives those routes with no such exception.
5. **Should an expert be able to bar another subject's answer?** Lee, who is in legal only, holds "Will
   you sign our DPA?" twice. He confirms Eve's answer to REST for one, and gets 403 for withdrawing that
   plainly. He types her words for the other, and withdraws those plainly. Her answer stays valid, but
   is no longer suggested for STORED, and she gets 409 `withdrawn` for confirming it.
6. **Should `?only_this_question=true` in the URL be refused?** It's ignored, so the withdrawal is a
   plain one, gets 204, and takes the good original too. A misspelled field in the body gets 400.
7. **Should a dismissed person count as a subject's expert?** `GET /people` doesn't show who was
   dismissed, and `PUT /people/:id` gives them a subject without letting them back in. Its `stranded`
   question then shows as `waiting`, though nobody can claim it.
