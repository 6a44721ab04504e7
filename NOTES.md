# Notes

## Open questions for the owner

1. **Should a logger's -9999 in the on column make a station suspect?** The limits are on the off
   reading, and on an on reading that's above it. So on -9999 with off -900 passes, on its off
   reading.
2. **What of the engineers whom a disabled admin added?** They keep their access. The admin chose
   their first passwords, and so can sign in as any who hasn't changed theirs. No route lists the
   accounts, so the next admin has to know which to disable.

## Rules that must always hold

1. A station passes the -850 mV instant-off criterion only if its off reading is at or below
   -850 mV and its timing was verified.
2. A station without verified timing is reported as unverified, never as passing.
3. Each verdict names the criterion that it was judged on.
4. A pipeline's profile has strictly increasing chainage and one reading for each station, which is
   the latest survey's.
5. No reading that the service accepted is ever lost or changed, even after it has been replaced.
   The archive has no other readings, and a survey gains none after its upload.
6. Every station that doesn't pass is on the list for digging or for a repeat survey.
7. Only the company's engineers can see or add readings.
8. Every line of an accepted file, but for its header and blank rows, is archived as its own
   station's reading.
9. A station never passes with an off reading below -3000 mV, or with an on reading more than 20 mV
   above its off reading. It's always on the dig list or the repeat list.
10. A disabled admin can see and change nothing, also after a restart.

## Other rules

The owner has decided these:

- Timing is verified within 5% of each setting. An uploader can't change that figure, and one
  measurement stands for the whole of a day's file.
- The only other criterion is 100 mV of polarization, from a depolarized potential at or below
  -200 mV. Overprotection gets no flag of its own.
- Readings that can't be right are accepted and archived. They make a station `suspect` only if it
  would have passed. The criteria also judge readings that were stored before they changed.
- A station is an exact chainage, to the centimetre. So a repeat survey that lands between the old
  stations adds to them, and the old ones stay on the work list.
- Where surveys overlap, the one walked later wins, and on the same day the one uploaded later, even
  if its timing is unverified.
- Any past date is accepted, since late uploads are ordinary.
- The service is for one company, and each of its engineers may read and upload to every pipeline.

The rest are the program's own:

- One bad row refuses a whole file, and the error gives its line. That includes a missing off
  reading, a chainage that comes twice, and a number that has an exponent or would have to be
  rounded.
- Column names ignore case and surrounding spaces, and none of the four that count may come twice.
  Other columns, such as remarks or GPS positions, are ignored and aren't archived. A file may have
  200 columns. Blank rows are skipped wherever they are, and any other needs a cell for each column.
- `ignored_columns` has the names in the file's order, as written but for surrounding spaces. It
  leaves out blank ones, and repeats one that comes twice. A character is a Unicode code point, and
  bytes that aren't UTF-8 are shown as U+FFFD. Neither it nor `outranked_count` is stored.
- A cell that begins with a quote is a quoted one, and has to end with its closing quote. So a lone
  ditto mark (") refuses its file. So does a quoted cell with a space before it.
- Potentials keep their sign as sent, so +900 mV fails. They may be up to 100 V either way, chainage
  up to 100,000 km either way, and an on or off time up to an hour.
- A form is refused if it has an unknown or repeated field, or only one of the two measured times.
- A survey can't be dated a day that hasn't yet begun in any time zone.
- Each upload is a new survey, numbered from 1 within its pipeline, even if its file was sent
  before. To supply timing that was left out, upload the file again with the same date. A retry
  under the same `Idempotency-Key` header gets 409, and saves nothing more.
- A withdrawal brings back the readings that the survey had replaced. A station that only it
  measured leaves the profile. It can't be undone, but the file can be uploaded again.
- Verdicts are worked out when they're asked for, and don't expire with a survey's age.
- Each page of a list shows the data as it is then, so an upload may fall between two pages. A
  cursor that isn't recognized, such as another pipeline's, gets the first page.
- Signing out ends just that session. Changing a password ends them all, and replies with a new one.
  A session lasts 30 days, and an engineer's 21st ends the one that was least recently used.
- A pipeline's id is 1 to 64 lower-case letters, digits and hyphens. A pipeline can't be renamed or
  removed, and an unknown one gets 404, never an empty list.
- An engineer's `role` is 0, and each new admin's is one more than the highest so far. Admins in
  older data all have 1, and among them the clock's time when each was added says who is earlier.
- There's no password reset and no way to enable an account again. An admin adds a new account.
