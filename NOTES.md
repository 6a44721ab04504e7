# Notes

## Open questions for the owner

None.

## Rules that must always hold

1. A station passes the -850 mV instant-off criterion only if its off reading is at or below
   -850 mV, both in its file and in the archive, and its timing was verified. Without verified timing
   it's reported as unverified, and never as passing.
2. A station never passes with an off reading below -3000 mV, or with an on reading more than 20 mV
   above its off reading, whether in its file or in the archive.
3. A station that passes on the numbers in its file also passes on its archived numbers.
4. Each verdict names the criterion that it was judged on.
5. Every line of an accepted file, but for its header and blank rows, is archived as its own
   station's reading, with each number less than 0.01 from the one in the file.
6. No reading that the service accepted is ever lost or changed, even by being replaced or by an
   upgrade. The archive has no other readings, and a survey gains none after its upload.
7. A pipeline's profile has strictly increasing chainage and one reading for each station. It has
   just the readings that are neither withdrawn nor replaced. A reading is replaced if a later survey
   that isn't withdrawn has a reading at its chainage, or covers that chainage. So withdrawing a
   survey leaves the profile as if it had never been uploaded.
8. Every station in the profile that doesn't pass is on the dig list or the repeat list, and it never
   leaves them unmeasured. Unless its survey is withdrawn, a later survey has a reading at its
   chainage, or has passed or failed readings on both sides of it, at most that survey's `max_step_m`
   apart.
9. Only the company's engineers can see or add readings. A disabled account, even an admin's, can see
   and change nothing, also after a restart.
10. An engineer's `Idempotency-Key` saves at most one survey, and `already_done` is said only of an
    upload that was saved.

## Other rules

The owner has decided these:

- An uploader can't change the 5% that verifies timing, and one measurement stands for a whole file.
- Verdicts are worked out when they're asked for, so a change to the criteria also applies to the
  readings that are already stored.
- Overprotection gets no flag of its own, and a logger's -9999 in the on column alone doesn't stop a
  station from passing.
- A station is an exact chainage, once that's rounded to the centimetre. No reading is moved any
  further, or interpolated.
- A file's numbers are rounded before their limits apply.
- A survey still covers the pipe between its readings once those have been replaced.
- Any past date is accepted, since late uploads are ordinary.
- The service is for one company, and each of its engineers may read and upload to every pipeline.

The rest are the program's own.

**Files**

- One bad row refuses a whole file, and the error gives its line. That includes a missing off
  reading. A single point is always a decimal point, so 1.234 is 1.23.
- Potentials keep their sign as sent, so +900 mV fails. They may be up to 100 V either way, and a
  chainage up to 100,000 km either way.
- The digits that rounding drops aren't kept. Steps are measured between rounded chainages, so
  readings that were logged at 0 and 5.004 m are 5 m apart.
- Column names ignore case and surrounding spaces, and none of the four that count may come twice.
  A file may have 200 columns. Blank rows are skipped wherever they are, and any other needs a cell
  for each column.
- `ignored_columns` has the names in the file's order, as written but for surrounding spaces. It
  leaves out blank ones, and repeats one that comes twice. A character is a Unicode code point, and
  bytes that aren't UTF-8 are shown as U+FFFD.
- A cell that begins with a quote is a quoted one, and has to end with its closing quote. So a lone
  ditto mark (") refuses its file. So does a quoted cell with a space before it.

**Uploads and withdrawals**

- A form is refused if it has an unknown or repeated field, or only one of the two measured times. An
  on or off time may be up to an hour.
- A survey can't be dated a day that hasn't yet begun in any time zone.
- What a survey covers is settled at its upload, by the verdicts that its readings get then.
- Uploads' keys are kept apart from those that are sent to the other routes, which last a day. A key
  is case-sensitive, and one that's blank or sent twice gets 400 `odd_key`.
- A retry's fields are compared by what they mean, so 800 is the same as 800.0, and a `max_step_m`
  of 5 as one that's left out. Its file is compared byte for byte, but not by name. Under a used key,
  a bad form or file still gets 400, but an unknown pipeline or a future date gets `key_reused`.
- A withdrawal's reason is 1 to 1,000 bytes. A withdrawn survey's file can be uploaded again.

**Pipelines and lists**

- A pipeline's id is 1 to 64 lower-case letters, digits and hyphens, and its name is 1 to 200 bytes.
  A pipeline can't be renamed or removed, and an unknown one gets 404, never an empty list.
- A verdict doesn't expire with its survey's age.
- A cursor that isn't recognized, such as another pipeline's, gets the first page.

**Accounts**

- Signing out ends just that session. Changing a password ends them all, and replies with a new one.
  A session lasts 30 days, and an engineer's 21st ends the one that was least recently used.
- An engineer's `role` is 0, and each new admin's is one more than the highest so far. Admins in
  older data all have 1, and among them the clock's time when each was added says who is earlier.
  Accounts are listed in the order of that time.
- There's no password reset and no way to enable an account again. An admin adds a new account.
