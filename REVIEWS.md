# Reviews

## 2027-01-07, of 0b52c09

One small bug, which errs on the side of digging.

### Bug: a station with a full 100 mV of polarization is failed, and put on the dig list

**Input.** A survey whose timing is set and measured at 800 ms on and 200 ms off, with this file:

    chainage_m,on_mv,off_mv,depolarized_mv
    0,-1100,-849.996,-749.996
    1,-1100,-849.986,-749.986

**Right answer.** Both stations pass on `polarization_100_mv`, and the dig list is empty. Station 0
has 100 mV in its file, and also on the nearest hundredths, -850.00 and -750.00. NOTES.md says that
this criterion is "judged on the nearest hundredths". README.md says that it has no exception, and
that the exceptions apply "where the nearest hundredths would pass a station that its file doesn't".
Rule 1 forbids only a pass on the -850 mV criterion.

**What it did.** Station 0 is archived with off -849.99 and depolarized -750.00. It's `failed` on
`polarization_100_mv`, and is on the dig list. Station 1, which has the same polarization and a worse
off reading, passes. Off -849.9999 with depolarized -749.9968, which is over 100 mV, fails too. It
takes an off reading within 0.005 mV of -850, and a depolarized one within 0.005 mV of -750.

### For the owner to decide

Each of these was seen, and follows the written rules.

1. **A file that's cut short in its last number is accepted, and can give a pass.** With the columns
   `on_mv,off_mv,chainage_m`, a last row for 1250 m that's cut to `-1100,-900,12` replaces an earlier
   failed reading at 12 m, which leaves the dig list. An off reading of -9999 that's cut to -999
   passes. Should the reply warn when a file's last line has no line ending?
2. **A mistyped year is accepted.** A survey dated `0026-07-01` loses to every real one. Its passes
   and failures stay out of the profile wherever another survey went, and only `outranked_count`
   shows it. Should there be an earliest date?
3. **A "no reading" takes a station off the dig list.** A later row of `1,-9999,-9999` replaces a
   failed reading at 1 m, and the station moves to the repeat list. Should it stay on the dig list?
4. **Rounding can take a station off the dig list.** Off -799.995 with depolarized -700.004 passes on
   99.991 mV, and off -400 passes with depolarized -199.996 (open question 2 in NOTES.md). Off
   -849.996 with on -829.99 fails in its file, but is archived as -850.00 and listed for a repeat.

### What was tried, with nothing else found

All of it was sent to the built server.

- About 90 odd numbers, files, dates and forms: signs, bare points, huge values, other scripts'
  digits, byte order marks, line endings, two files joined, and a form that's cut short.
- 200,000 rows around the limits of the criteria, against exact arithmetic. None got a pass that
  rule 1 or 9 forbids, and every number stayed within 0.01.
- 840 random uploads and withdrawals against a separate model: the profile, the repeat list, the dig
  sheet, the archive's pages and marks, `replaced_count` and `outranked_count`.
- Strangers, an engineer on the admin's routes, odd account names, replacing an admin, and disabling
  an engineer in the middle of their upload.
- One `Idempotency-Key` sent eight times at once, and one sent again after a kill. A second server on
  the same data folder, and a store that's cut short, are both refused. A linked folder opens.
- Six million readings in 120 surveys. An upload took at most 0.3 s, a page 0.7 s, the sheet of two
  million stations 2.2 s, and a restart after a kill 5 s, with the same sheet afterwards. Six
  uploads of 15 MB and three such sheets at once all succeeded.

## 2027-01-07, of 1a94e1c

A second review of the same code, which looked where the first didn't. It found one small bug, which
can take a station off the dig list. The first review's bug and questions still stand.

### Bug: a retry that comes over a day later is saved again, and can hide a failed station

**Input.** Three uploads to one pipeline, all dated 2027-02-10 and with verified timing:

1. The row `10,-1100,-900`, with an `Idempotency-Key`. Suppose that the crew never gets the reply.
2. A recheck, `10,-1100,-700`, which puts 10 m on the dig list.
3. The first request again, with the same key, 25 hours later, as when a laptop is next online.

**Right answer.** The retry gets 409, and 10 m stays on the dig list. NOTES.md says that "a retry
under the same `Idempotency-Key` header gets 409, and saves nothing more", and neither it nor
README.md gives a time limit.

**What it did.** After 23 hours the retry got 409. After 25 it was saved as survey 3, its pass
replaced the recheck's failure, and the work list was empty. This was seen in a scenario test, which
ran the committed server and moved its clock.

### For the owner to decide

Each of these was seen, and breaks no written rule.

1. **Sending a file again to supply its timing, as NOTES.md advises, can hide a later failure.** A
   morning's file with passes at 10, 12.5 and 15 m was sent without timing, and the afternoon's spot
   check failed at 11 m. Sending the morning's file again with its timing emptied the dig list.
   README.md warns of this order only for upgrades. Should the advice say to send the day's later
   files again too?
2. **Chainages in the wrong unit or notation clear the dig list at the start of the line.** Passes
   logged in kilometres, at `0.512`, `1.634`, `3.207` and `4.871`, replaced failures at 1, 2, 3 and
   4 m. Before rounding, those decimals would have refused the file. `1.000` and `2.000`, meant as
   thousands, replaced failures from 1 to 2 m, with a `rounded_count` of 0. Should the reply warn
   when it takes stations off the dig list?
3. **A different file under a key that was already used gets 409 `already_done`, and isn't saved,**
   even if it's for another pipeline. That's the very reply that a true retry gets, so a script that
   reuses a key would take a lost survey for a saved one. Should the two be told apart?
4. **The archive is slow where the same chainages were read thousands of times.** With 100 test posts
   read daily, a full page took 2 s after two years, and 15 to 20 s after ten. Reading all 365,000
   took 69 s, against 1.6 s for as many at different chainages. Will anyone upload such readings?
5. **Swapping the data folder under a running server can lose an acknowledged upload.** The folder
   was renamed, and a copy put in its place. In two of four tries the next upload got 201, but was
   missing after a restart. Where that was checked, it was in the renamed folder. Later uploads got
   503, while `/healthz` still said `ok`. Should README.md say to stop the server before a restore?

### What was tried, with nothing else found

All of it was sent to the built server.

- Each list's cursor on the other lists and pipelines, cursors cut short, and about 50 odd queries,
  form fields and file names.
- 4,000 generated files with shuffled columns, quoting, padding, mixed line endings, and remarks made
  of control characters, broken UTF-8 and other line separators. Every reading came back right.
- Profiles, sheets and archive pages read during 25 large uploads, each then withdrawn three times at
  once. No reply showed half of a change, and just one withdrawal succeeded each time.
- 15 kills while three callers uploaded, an upload at 8 KB a second, and a key that's reused after a
  refusal, a new session or a new password.
- A limit on file size, and one on memory. Uploads were refused, and no acknowledged survey was
  lost. With memory full, long lists got 503, but withdrawing and disabling still worked. A million
  readings take about 100 MB, as README.md says.
- Each of the store's files removed, emptied or with a bit flipped. The server either refused to
  start, or listed every survey and withdrawal.
- Restarts that name a new admin with a weak password, an engineer's name, or an admin's in capitals.
