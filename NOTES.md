# Notes

## Open questions for the owner

None.

## Rules that must always hold

1. A station passes the -850 mV instant-off criterion only if its off reading is at or below
   -850 mV, both in its file and in the archive, and its timing was verified.
2. A station without verified timing is reported as unverified, never as passing.
3. Each verdict names the criterion that it was judged on.
4. A pipeline's profile has strictly increasing chainage and one reading for each station. It has
   just the readings that are neither withdrawn nor replaced. A reading is replaced if a later survey
   that isn't withdrawn has a reading at its chainage, or covers that chainage.
5. No reading that the service accepted is ever lost or changed, even after it has been replaced.
   The archive has no other readings, and a survey gains none after its upload.
6. Every station in the profile that doesn't pass is on the list for digging or for a repeat survey.
7. Only the company's engineers can see or add readings.
8. Every line of an accepted file, but for its header and blank rows, is archived as its own
   station's reading.
9. A station never passes with an off reading below -3000 mV, or with an on reading more than 20 mV
   above its off reading, whether in its file or in the archive. While it's in the profile, it's on
   the dig list or the repeat list.
10. A disabled admin can see and change nothing, also after a restart.
11. A station never leaves the dig list or the repeat list unmeasured. Unless its survey is
    withdrawn, a later survey has a reading at its chainage, or has passed or failed readings on both
    sides of it, at most that survey's `max_step_m` apart.
12. The profile depends only on the surveys that stand, and on which is later. Withdrawing one leaves
    it as if that survey had never been uploaded.
13. Every archived number is less than 0.01 from the one in its file. So a file that needs no
    rounding is archived and judged just as it was written.
14. An engineer's `Idempotency-Key` saves at most one survey, and `already_done` is said only of an
    upload that was saved.
15. A station that passes on the numbers in its file also passes on its archived numbers.
16. An upgrade changes no list. So a stored survey stays as it is, even if it's in volts, or was
    rounded before there was a rule 15.

## Other rules

The owner has decided these:

- Timing is verified within 5% of each setting. An uploader can't change that figure, and one
  measurement stands for the whole of a day's file.
- The only other criterion is 100 mV of polarization, from a depolarized potential at or below
  -200 mV. Overprotection gets no flag of its own.
- Readings that can't be right are accepted and archived. They make a station `suspect` only if it
  would have passed. The criteria also judge readings that were stored before they changed.
- A logger's -9999 in the on column alone doesn't stop a station from passing.
- A file's numbers are rounded to the nearest hundredth, with a half going away from zero, before
  their limits apply. The form's fields, and a list's `from_m` and `to_m`, are never rounded.
- Rounding never earns a pass that rule 1 or 9 forbids. The 100 mV criterion needn't be as strict, so
  a station that's under 0.01 mV short of 100 mV can pass, and so can one with a depolarized
  potential of -199.996.
- A station is an exact chainage, once that's rounded to the centimetre. No reading is moved any
  further, or interpolated.
- A survey covers the chainages between two of its passed or failed readings that are at most its
  `max_step_m` apart, even once those have been replaced. That's 0 to 10 m, and 5 if it's left out.
  Surveys that were stored before the option have 0.
- The later of two surveys is the one walked later, and on the same day the one uploaded later. Its
  reading wins a chainage that they share, even if its timing is unverified.
- A replaced reading's `replaced_by` is the earliest of the surveys that replace it, in that order.
- Engineers whom a disabled admin added keep their access. Only an admin can list the accounts.
- Any past date is accepted, since late uploads are ordinary.
- The service is for one company, and each of its engineers may read and upload to every pipeline.

The rest are the program's own:

- One bad row refuses a whole file, and the error gives its line. That includes a missing off
  reading, two chainages that round to the same centimetre, and a number that has an exponent or a
  thousands separator. A single point is always a decimal point, so 1.234 is 1.23.
- The digits that rounding drops aren't kept. Steps are measured between rounded chainages, so
  readings that were logged at 0 and 5.004 m are 5 m apart.
- Column names ignore case and surrounding spaces, and none of the four that count may come twice.
  Other columns, such as remarks or GPS positions, are ignored and aren't archived. A file may have
  200 columns. Blank rows are skipped wherever they are, and any other needs a cell for each column.
- `ignored_columns` has the names in the file's order, as written but for surrounding spaces. It
  leaves out blank ones, and repeats one that comes twice. A character is a Unicode code point, and
  bytes that aren't UTF-8 are shown as U+FFFD. It isn't stored, and nor are `outranked_count`,
  `replaced_count`, `replaced_dig_count` and `rounded_count`.
- A cell that begins with a quote is a quoted one, and has to end with its closing quote. So a lone
  ditto mark (") refuses its file. So does a quoted cell with a space before it.
- Potentials keep their sign as sent, so +900 mV fails. They may be up to 100 V either way, chainage
  up to 100,000 km either way, and an on or off time up to an hour.
- A form is refused if it has an unknown or repeated field, or only one of the two measured times.
- A survey can't be dated a day that hasn't yet begun in any time zone.
- Each upload that's saved is a new survey, numbered from 1 within its pipeline, even if its file was
  sent before. To supply timing that was left out, upload the file again with the same date, and
  then that day's later files, in order.
- An upload's `Idempotency-Key` never expires, though the owner asked only for a year. Uploads' keys
  are kept apart from those that are sent to the other routes, which last a day. A key that's blank
  or sent twice gets 400 `odd_key`.
- A retry's fields are compared by what they mean, so 800 is the same as 800.0, and a `max_step_m`
  of 5 as one that's left out. Its file is compared byte for byte, but not by name. Under a used key,
  a bad form or file still gets 400, but an unknown pipeline or a future date gets `key_reused`.
- A withdrawal brings back the readings that the survey had replaced, except those that another
  still replaces. It can't be undone, but the file can be uploaded again.
- Verdicts are worked out when they're asked for, and don't expire with a survey's age.
- What a survey covers is settled at its upload, by the verdicts that its readings get then.
- Accounts are listed in the order of the clock's time when each was added.
- Each page of a list shows the data as it is then, so an upload may fall between two pages. A
  cursor that isn't recognized, such as another pipeline's, gets the first page.
- Signing out ends just that session. Changing a password ends them all, and replies with a new one.
  A session lasts 30 days, and an engineer's 21st ends the one that was least recently used.
- A pipeline's id is 1 to 64 lower-case letters, digits and hyphens. A pipeline can't be renamed or
  removed, and an unknown one gets 404, never an empty list.
- An engineer's `role` is 0, and each new admin's is one more than the highest so far. Admins in
  older data all have 1, and among them the clock's time when each was added says who is earlier.
- There's no password reset and no way to enable an account again. An admin adds a new account.
