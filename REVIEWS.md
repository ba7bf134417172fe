# Reviews

## 2027-01-07, of f0324d2

### What I tried
All of it was against the built server, except erasing over a day, which needed a simulated clock.

- About 32,000 random projects from a known recording, with clocks up to 450 ms off, misheard words,
  partial `ACK`s, releases, `REOPEN`, `RESTRICT` and `PERMIT`. All finished, with the right credit and
  totals, and no task or word in private time. Only words that were misheard, or beside a private
  passage, were lost or doubled.
- 31 pairs of odd spellings, malformed, cut-off and overlong lines, strangers, and one `ACK` sent on
  four connections at once.
- 24 hours with 100,000 pauses and 1,000 private passages, done twice over by eight people at once (under
  10 s each time, and 60 MB), a reader that stalls, and 10,000 interviews.
- Kills, a second server on the same folder, a linked folder, damaged files, a store from before
  `RESTRICT` was added, and erasing deleted words across restarts and from a large store.

### Bugs
ida is an archivist. Each case has a fresh server, and each `ACK` follows its sender's `TAKE`.

**1. Both sides of a disagreement can end up in a finished transcript, unmarked, with one review at a
time.** It happens after a review that's cut short:

    ida> ADD rosa 110000 pauses=55000,58000 private=none
    ann> ACK 1 0-58000 56400:ship
    bo>  ACK 2 55000-110000 56500:sheep
    cy>  ACK 3 52400-57450 56400:ship       (part of: review 52400-60501 55400-57501)
    di>  ACK 4 53450-60501 56500:sheep      (all of:  review 53450-60501 56450-57501)
    ida> TRANSCRIPT rosa

- **It gave** `OK 7 finished`, with `55000-57450 text ann,bo,cy,di ship sheep`.
- **It should give** one of the two words, or keep them marked. All four people wrote one word there, and
  nobody said "ship sheep". SPEC.md has disagreements stay marked until they're reviewed, and here the two
  reviewers disagree and nothing shows it. Neither of the limits that README.md gave applies: no reviews
  were held side by side, and both reviewers used the times in `DRAFT`.
- If cy sends `ACK 3 52400-57350 56300:shop`, and di `ACK 4 53350-60501 56400:ship`, it gives `shop ship`.

Whole reviews do it too, one after the other, where a long doubt is cut between two marked words:

    ida> ADD rosa 200000 pauses=none private=none
    ann> ACK 1 0-60000
    bo>  ACK 2 57000-120000 117900:ship
    cy>  ACK 3 117000-200000 118100:sheep
    ida> REOPEN rosa 58000-200000
    di>  ACK 4 55000-121000 117900:ship     (all of: review 55000-121000 58000-118000)
    ed>  ACK 5 115000-200000 118100:sheep   (all of: review 115000-200000 118000-200000)

That gave `OK 8 finished`, with `117000-120000 text bo,cy,di,ed ship sheep`.

With one task held at a time, words 2 s or more apart and 30% or 60% of them misheard, 68 words were
doubled in 4,627 random projects in which a third of the `ACK`s were partial. None was in 5,531 with
whole ones.

**2. Some punctuation around a word makes a false disagreement (minor).**

    ida> ADD rosa 110000 pauses=55000,58000 private=none
    ann> ACK 1 0-58000 56000:「はい」
    bo>  ACK 2 55000-110000 56100:はい
    ida> WORDS rosa 0-110000

- **It gave** `OK 56000:{ann:「はい」} 56100:{bo:はい}`, which needs a review.
- **It should give** `OK 56000:「はい」`. NOTES.md says that words match if they differ only in the
  punctuation around them, and quotation marks aren't among its exceptions.
- The same goes for `はい：`, `‹oui›`, `‚ja‘`, the Urdu full stop `۔`, the Arabic semicolon `؛` and the
  Greek `·`.

### For the owner to decide
I saw each of these. They follow the written rules or their known limits, but could hurt someone.

- **A review with no words wipes its doubt for good.** After `REOPEN rosa 0-80000`, the reviewer's
  `ACK id 0-80000` deleted all 80 s of text, and the interview was `finished`. Nothing tells the archivist,
  and there's no undo. A client that drops its words would do this.
- **A reopened name can vanish with no mark.** Settled text is `20000:met 20400:Karl 20700:Berg`. After
  `REOPEN rosa 20400-20700`, a reviewer whose clock is 300 ms late sends `20300:met 20700:Carl 21000:Burg`.
  The result is `met Berg`, finished. This is README.md's limit on respelling, and reopening just one word
  invites it.
- **Reviews that are held side by side can double a word,** as README.md says. I got `57900:Karl 58100:Carl`.
- **A review that was taken before a `REOPEN` counts for it.** Reopen a name inside a doubt that someone
  holds, and their `ACK` finishes the interview, though they may have listened before you asked.
- **One person's two readings are shown as one.** If ann takes both neighbors, and writes `big ship` and
  then `pig sheep`, the transcript has `{ann: big pig ship sheep}`.
- **`RESTRICT` goes by the first writer's time.** ann sent `56400:Karl` and bo `56900:Karl`.
  `RESTRICT rosa 56500-57500` said `deleted=0`, and the name stayed. README.md warns of this.
- **Deleted words are only erased while the server runs.** Stop it just after a `RESTRICT`, and they stay
  in the data folder until it's started again. README.md and NOTES.md say "up to a day".
- **A journal that's cut short after a kill can undo a `RESTRICT`.** I cut the end off the file, as a bad
  copy might. The server started, logged that it had dropped some bytes, and showed the word again. After a
  clean stop it refuses such a file.
- **Some different words match with no mark:** `5'` and `5"`, `,5` and `5`, `US` and `us`, and `Maße` and
  `Masse`.

## 2027-01-07, of f72bbf2

### What I tried
All of it was against the built server, and in places that the review above doesn't mention. I didn't wait
for a task to expire.

- 24,000 random projects in which nobody mishears, half of them from just eight words, so that words
  repeat. Some had times in whole seconds, partial `ACK`s or `REOPEN`. Five lost a word (bug 1).
- 43 more pairs of spellings, direction marks, no-break spaces, and a line that isn't UTF-8.
- A disk that refuses writes and then recovers, and a data folder that's moved, deleted or replaced in use.
  30 kills and stops while eight people worked lost none of 9,907 confirmed `ACK`s.
- Odd names and tokens, a change of role while a task is held, and a team of three.
- 10,000 partial `ACK`s and 5,000 `REOPEN`s on one interview (22 ms and 6 ms each), 300 hours of text
  (280 MB, and under 1 s to restart), and seven people who each fill the same minute.

### Bugs
ida is an archivist. Each case has a fresh server, begins with
`ADD rosa 110000 pauses=55000,58000 private=none`, and has each `ACK` follow its sender's `TAKE`.

**1. A word that's said more than once can be lost or doubled by a review that agrees with it.** The
interview is then finished, with no mark. Here cy's clock is 700 ms late:

    ann> ACK 1 0-58000 56400:dial 57400:nine
    bo>  ACK 2 55000-110000 56500:dialed 57400:nine 58100:nine 58800:nine
    cy>  ACK 3 52400-60501 57100:dial 58100:nine 58800:nine 59500:nine
    ida> TRANSCRIPT rosa

- **It gave** `OK 5 finished`, with the words `dial nine nine`.
- **It should give** `dial nine nine nine`, or mark a difference. bo and cy both wrote three, each within
  the 1 s that a match allows, and none was marked before the review. SPEC.md has each matched word appear
  once, and by rule 2 in NOTES.md bo's word stays unless a reviewer overrules it. README.md's limits don't
  cover this: there's one whole review, and no `nine` is respelled.
- If cy is 700 ms early, with `55700:dial 56700:nine 57400:nine 58100:nine`, it gives
  `dial nine nine nine nine`, which nobody wrote.

Saying a word twice is enough. Here bo's clock is 700 ms earlier than ann's and cy's:

    ann> ACK 1 0-58000 57600:no
    bo>  ACK 2 55000-110000 56900:no 58250:no
    cy>  ACK 3 52900-60901 57600:no 58950:no
    ida> WORDS rosa 0-110000

That gave `OK 57600:no`, finished, though both people who heard all of it wrote two.

A longer run needs less of a difference. With six `no`s 400 ms apart and the first of them reopened, a
reviewer who sent all six left five if their clock was 400 ms late, and seven if it was 400 ms early.

It's rare in random speech. It happened in 5 of the 4,500 projects with eight words and clocks up to 450 ms
off either way, and in none of the others.

**2. A decimal point is ignored before a digit that isn't ASCII (minor).**

    ann> ACK 1 0-58000 56000:५
    bo>  ACK 2 55000-110000 56100:.५
    ida> TRANSCRIPT rosa

- **It gave** `OK 3 finished`, with `55000-58000 text ann,bo ५`.
- **It should** mark both, as it does for `5` and `.5`. These are the same two amounts in Devanagari, and
  NOTES.md says that the point is part of the word.
- The same goes for the Arabic `.٥` and the full-width `.５`.

**3. Turkish words that differ only in case make a false disagreement (minor).**

    ann> ACK 1 0-58000 56000:İyi
    bo>  ACK 2 55000-110000 56100:iyi
    ida> TRANSCRIPT rosa

- **It gave** `OK 4 unfinished`, with `{ann: İyi} {bo: iyi}`, which needs a review.
- **It should give** `İyi`, finished. NOTES.md says that words match if they differ only in case.
- The same goes for `Işık` and `ışık`.

### For the owner to decide
I saw each of these. They follow the written rules or fall between them, but could hurt someone.

- **A small team stalls on a long `REOPEN`.** ann and bo took turns to transcribe an hour, and ida reopened
  all of it. cy reviewed the first minute, and then all three got `OK none`, though cy had heard only 3 s
  of the other 59 minutes. That overlap bars cy from the next piece, and the later ones wait behind it.
- **A volunteer's own sign of doubt is dropped.** If ann sends `Karl` and then bo `Karl(?)`, the result is
  `Karl`, finished. Words that are all punctuation match each other too, so `—` swallows `???`.
- **A volunteer can't pass over a task.** After `RELEASE`, their `TAKE` gives them the same one. And an
  archivist can't see who holds a task, which its holder can renew for ever.
- **`ERR done` doesn't mean that these words were saved.** After `ACK 1 0-30000 …`, the rest of the task,
  sent as `ACK 1 30000-58000 …`, gets `ERR done` and isn't kept. The other way round, a true repeat gets
  `ERR unheld` once its sender has acknowledged another task, though README.md promises `ERR done`.
- **One invisible character refuses a whole `ACK`,** with an `ERR bad` that doesn't say which word. I tried
  the direction marks that are common in Hebrew and Arabic text, and the no-break space in French `oui !`.
  NOTES.md doesn't name direction marks. One Latin-1 `é` gets `ERR unknown`, and closes the connection.
- **An archivist who's made a volunteer keeps a review of their own work,** and can still settle it.
- **The server starts with some tokens that can never sign in,** such as one with a space or of 600 bytes.
- **A volunteer named `none` is hidden in `RESTRICT`'s reply.** It said `withdrawn=none` for their task.
