# Notes

## Open questions for the owner

1. **When is timing "verified"?** SPEC.md gives no tolerance. Here the measured on and off times
   must each be within 5% of the interrupter's setting. An uploader can't change that figure, and
   one measurement stands for the whole of a day's file.
2. **Which criteria are there besides -850 mV instant-off?** SPEC.md speaks of criteria and defines
   one. Here a station that misses -850 mV is judged on 100 mV of polarization, but only if the file
   gives its depolarized potential. That has to be negative for a pass, since a lost minus sign or a
   logger's 0 for "not measured" would otherwise pass almost any station. So a pipe that really is
   positive when depolarized, as under stray current, goes on the dig list. Nothing flags
   overprotection.
3. **What makes two readings the same station?** Here it's the same chainage, to the centimetre. So
   a repeat survey that lands between the old stations adds to them, and the old ones stay on the
   work list. Replacing the whole stretch could drop a failing station that nobody measured again.
4. **Which of two overlapping surveys wins?** Here it's the one walked later, and on the same day
   the one uploaded later, even if its timing is unverified. So an old pass never hides a newer
   doubt, but an unverified survey moves a station from "dig" to "repeat".
5. **Who may use the service?** Here it serves one company. An admin adds its engineers, and each of
   them may read and upload to every pipeline. An admin can't be disabled, even by one who's added
   under a new `ADMIN_NAME`, so an admin who leaves keeps their access. The alternative is to let
   only the admin who's named in the settings sign in as one.
6. **Should a reading that can't be right still pass?** Here any number in range is believed. So a
   logger's -9999 for "no reading" passes, and so does on -700 with off -1100, as from swapped
   columns. Off -700 passes on polarization beside a depolarized -0.65 that was written in volts, or
   a -650 that a file cut short left as -65. The alternative is to list such stations for a repeat,
   which needs the owner's limits on what's plausible.
7. **Should a survey's date have a lower limit?** Here it has none, and the reply doesn't say that a
   survey was outranked. So one dated 2026-01-05 by a slip for 2027 loses to last June's, and its
   failing stations are on no list. The alternative is to have the uploader confirm any survey that
   loses stations to one that's already there.
8. **How strict should a file be?** Here a misspelled optional column, such as `depolarised_mv`, is
   ignored without warning, so its readings aren't archived and its stations may go on the dig list.
   The alternative is to name the ignored columns in the reply.

## Rules that must always hold

1. A station passes the -850 mV instant-off criterion only if its off reading is at or below
   -850 mV and its timing was verified.
2. A station without verified timing is reported as unverified, never as passing.
3. Each verdict names the criterion that it was judged on.
4. A pipeline's profile has strictly increasing chainage and one reading for each station, which is
   the latest survey's.
5. No reading that the service accepted is ever lost or changed, even after it has been replaced.
   The archive has no other readings, and a survey gains none after its upload.
6. Every station that doesn't pass is on the list for digging or for a repeat survey.
7. Only the company's engineers can see or add readings.
8. Every line of an accepted file, but for its header and blank rows, is archived as its own
   station's reading.

## Other rules

- One bad row refuses a whole file, and the error gives its line. That includes a missing off
  reading, a chainage that comes twice, and a number that has an exponent or would have to be
  rounded.
- Column names ignore case and surrounding spaces, and none of the four that count may come twice.
  Other columns, such as remarks or GPS positions, are ignored and aren't archived. A file may have
  200 columns. Blank rows are skipped wherever they are, and any other needs a cell for each column.
- A cell that begins with a quote is a quoted one, and has to end with its closing quote. So a lone
  ditto mark (") refuses its file. So does a quoted cell with a space before it.
- Potentials keep their sign as sent, so +900 mV fails. They may be up to 100 V either way, chainage
  up to 100,000 km either way, and an on or off time up to an hour.
- A form is refused if it has an unknown or repeated field, or only one of the two measured times.
- A survey can't be dated a day that hasn't yet begun in any time zone.
- Each upload is a new survey, numbered from 1 within its pipeline, even if its file was sent
  before. To supply timing that was left out, upload the file again with the same date. A retry
  under the same `Idempotency-Key` header gets 409, and saves nothing more.
- A withdrawal brings back the readings that the survey had replaced. A station that only it
  measured leaves the profile. It can't be undone, but the file can be uploaded again.
- Verdicts are worked out when they're asked for, and don't expire with a survey's age.
- Each page of a list shows the data as it is then, so an upload may fall between two pages. A
  cursor that isn't recognized, such as another pipeline's, gets the first page.
- Signing out ends just that session. Changing a password ends them all, and replies with a new one.
  A session lasts 30 days, and an engineer's 21st ends the one that was least recently used.
- A pipeline's id is 1 to 64 lower-case letters, digits and hyphens. A pipeline can't be renamed or
  removed, and an unknown one gets 404, never an empty list.
- There's no password reset and no way to enable an account again. An admin adds a new account.
