# Reviews

## 2027-01-07, of 0b52c09

One small bug, which errs on the side of digging.

### Bug: a station with a full 100 mV of polarization is failed, and put on the dig list

**Input.** A survey whose timing is set and measured at 800 ms on and 200 ms off, with this file:

    chainage_m,on_mv,off_mv,depolarized_mv
    0,-1100,-849.996,-749.996
    1,-1100,-849.986,-749.986

**Right answer.** Both stations pass on `polarization_100_mv`, and the dig list is empty. Station 0
has 100 mV in its file, and also on the nearest hundredths, -850.00 and -750.00. NOTES.md says that
this criterion is "judged on the nearest hundredths". README.md says that it has no exception, and
that the exceptions apply "where the nearest hundredths would pass a station that its file doesn't".
Rule 1 forbids only a pass on the -850 mV criterion.

**What it did.** Station 0 is archived with off -849.99 and depolarized -750.00. It's `failed` on
`polarization_100_mv`, and is on the dig list. Station 1, which has the same polarization and a worse
off reading, passes. Off -849.9999 with depolarized -749.9968, which is over 100 mV, fails too. It
takes an off reading within 0.005 mV of -850, and a depolarized one within 0.005 mV of -750.

### For the owner to decide

Each of these was seen, and follows the written rules.

1. **A file that's cut short in its last number is accepted, and can give a pass.** With the columns
   `on_mv,off_mv,chainage_m`, a last row for 1250 m that's cut to `-1100,-900,12` replaces an earlier
   failed reading at 12 m, which leaves the dig list. An off reading of -9999 that's cut to -999
   passes. Should the reply warn when a file's last line has no line ending?
2. **A mistyped year is accepted.** A survey dated `0026-07-01` loses to every real one. Its passes
   and failures stay out of the profile wherever another survey went, and only `outranked_count`
   shows it. Should there be an earliest date?
3. **A "no reading" takes a station off the dig list.** A later row of `1,-9999,-9999` replaces a
   failed reading at 1 m, and the station moves to the repeat list. Should it stay on the dig list?
4. **Rounding can take a station off the dig list.** Off -799.995 with depolarized -700.004 passes on
   99.991 mV, and off -400 passes with depolarized -199.996 (open question 2 in NOTES.md). Off
   -849.996 with on -829.99 fails in its file, but is archived as -850.00 and listed for a repeat.

### What was tried, with nothing else found

All of it was sent to the built server.

- About 90 odd numbers, files, dates and forms: signs, bare points, huge values, other scripts'
  digits, byte order marks, line endings, two files joined, and a form that's cut short.
- 200,000 rows around the limits of the criteria, against exact arithmetic. None got a pass that
  rule 1 or 9 forbids, and every number stayed within 0.01.
- 840 random uploads and withdrawals against a separate model: the profile, the repeat list, the dig
  sheet, the archive's pages and marks, `replaced_count` and `outranked_count`.
- Strangers, an engineer on the admin's routes, odd account names, replacing an admin, and disabling
  an engineer in the middle of their upload.
- One `Idempotency-Key` sent eight times at once, and one sent again after a kill. A second server on
  the same data folder, and a store that's cut short, are both refused. A linked folder opens.
- Six million readings in 120 surveys. An upload took at most 0.3 s, a page 0.7 s, the sheet of two
  million stations 2.2 s, and a restart after a kill 5 s, with the same sheet afterwards. Six
  uploads of 15 MB and three such sheets at once all succeeded.
