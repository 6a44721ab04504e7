# Close-Interval Survey Archive

Corrosion engineers survey a buried pipeline by walking it with a probe. Every few metres they log
its pipe-to-soil potential twice: with the protection current on, and in the instant that an
interrupter switches it off. Each such place is a *station*, and its distance along the pipe is its
*chainage*.

This HTTP service takes each day's survey file and archives its readings. It gives every station a
verdict against the protection criteria, and lists those that need digging or a repeat survey. A
pipeline's *profile* is its current reading at each station. Its *archive* also has the readings that
later surveys have replaced.

## Running it

Build the server, and start it with a name and a password for its first admin:

    stet build
    ADMIN_NAME=chief ADMIN_PASSWORD='a long password' tmp/main

It listens on `HOST` (127.0.0.1) and `PORT` (8080), and keeps its data in the folder `DATA` (data).
In another terminal, sign in, register a pipeline, upload a survey and ask for the dig list:

    url=http://127.0.0.1:8080
    token=$(curl -s $url/login --json '{"name":"chief","password":"a long password"}' |
      sed 's/.*"token":"\([^"]*\)".*/\1/')
    api() { curl -s --compressed -w '\n' -H "Authorization: Bearer $token" "$@"; }

    api $url/pipelines --json '{"id":"north","name":"North trunk line"}'
    printf 'chainage_m,on_mv,off_mv\n0,-1120,-905\n2.5,-1040,-812\n' > /tmp/day.csv
    api $url/pipelines/north/surveys -F readings=@/tmp/day.csv -F surveyed_on=2026-09-01 \
      -F cycle_on_ms=800 -F cycle_off_ms=200 -F measured_on_ms=801 -F measured_off_ms=199
    api "$url/pipelines/north/work-list.csv?action=dig"

The station at 0 m passes. The one at 2.5 m has an off reading above -850 mV, so the last command
prints this dig list:

    chainage_m,on_mv,off_mv,depolarized_mv,verdict,criterion,timing,action,survey,surveyed_on
    "2.50","-1040.00","-812.00","","failed","instant_off_850_mv","verified","dig","1","2026-09-01"

## Uploading a survey

An upload is a multipart form, which is sent to `POST /pipelines/:id/surveys` with these fields:

| Field | Needed | What it holds |
|-|-|-|
| `readings` | Yes | The survey file |
| `surveyed_on` | Yes | The day it was walked, as in 2026-09-01 |
| `cycle_on_ms`, `cycle_off_ms` | Yes | The on and off times that the interrupter was set to |
| `measured_on_ms`, `measured_off_ms` | Both or neither | The times that were measured. Leave them out if the timing wasn't measured |
| `max_step_m` | No | The widest step that the survey covers, from 0 to 10. It's 5 if it's left out or blank. See "Re-surveys" |

Each upload that's saved is a new survey, and gets 201. The reply has the survey's `number`, which
counts from 1 within its pipeline, along with its date, settings and `timing`. It also has these:

| In the reply | What it says |
|-|-|
| `reading_count` | How many readings were archived |
| `replaced_count` | How many earlier readings the upload took out of the profile |
| `replaced_dig_count` | How many of those were on the dig list, whatever replaced them, even another failure |
| `outranked_count` | How many of its own readings didn't enter the profile, because a later survey replaces them |
| `rounded_count` | How many rows had a number that rounding changed |
| `ignored_columns` | The names of the file's other columns, each cut to 100 characters |

Only the first of those is stored. If `replaced_count` or `outranked_count` is a surprise, check the
survey's date. If `replaced_dig_count` isn't 0, make sure that the survey really measured those
stations again.

### The file

A file is CSV with the columns `chainage_m`, `on_mv` and `off_mv`, and optionally `depolarized_mv`,
which may be spelled `depolarised_mv`. Other columns, such as remarks or GPS positions, are ignored
and aren't archived. Its rows may be in any order, and there may be 50,000 of them, in 16 MiB.

Each line is one row, so a remark can't have several lines. A quoted cell with a line break in it,
even in the header, refuses the file with 400 and the line where it opens. A quote within an
unquoted remark, as in `12" casing`, is ordinary text.

Potentials are in millivolts, and nothing is converted. A file is refused with 400 if more than half
of its readings have both on and off from -10 to 10 mV, both included, once rounded, since those look
like volts. That's the only check on units. It misses a file that has volts in half of its rows or
fewer, or in just one column.

### Retries

Send each upload with an `Idempotency-Key` header of its own, such as a UUID. If no reply comes, send
it again under the same key.

| An upload under a key that has saved a survey | Gets | And |
|-|-|-|
| Has the same pipeline, field values and file contents | 409 `already_done` | was saved the first time |
| Is any other valid upload | 409 `key_reused` | isn't saved, and needs a new key |

A key never expires, and outlasts restarts and its survey's withdrawal. Each engineer's keys are
their own, a refused upload uses up no key, and an upload without a key is always a new survey. To
send a file again on purpose, use a new key.

## Verdicts

A survey's timing is verified when both of its measured times are within 5% of their settings. A
station gets the first row that fits:

| Station | Verdict | Criterion | Action |
|-|-|-|-|
| Timing isn't verified | `unverified` | `instant_off_850_mv` | `repeat` |
| Off is at or below -850 mV | `passed` | `instant_off_850_mv` | |
| No depolarized potential | `failed` | `instant_off_850_mv` | `dig` |
| Depolarized is at or below -200 mV, and off is at least 100 mV below it | `passed` | `polarization_100_mv` | |
| Otherwise | `failed` | `polarization_100_mv` | `dig` |

Readings that can't be right are archived like any others. But a station that would pass is `suspect`
instead if its off reading is below -3000 mV, or its on reading is more than 20 mV above its off
reading. It names the criterion that it would have passed on, and its action is `repeat`.

### Rounding

A file's numbers may have any number of decimal places, but no exponent or thousands separator. Each
is rounded to the nearest hundredth, and an exact half goes away from zero, so -912.335 is archived
as -912.34. Two chainages that round to the same centimetre refuse the file. The form's fields, and a
list's `from_m` and `to_m`, take at most two decimal places, and are never rounded.

Verdicts are given on the archived numbers. So where the nearest hundredths would give a station a
pass that its file rules out, the first row that fits says which number goes to the hundredth on its
other side:

| In the file | Goes | Example | Archived | Verdict |
|-|-|-|-|-|
| Off is below -3000 mV | Off down | off -3000.004 | off -3000.01 | `suspect` |
| On is more than 20 mV above off, and would be rounded down | On up | on -879.996, off -900 | on -879.99 | `suspect` |
| On is more than 20 mV above off | Off down | on -880, off -900.004 | off -900.01 | `suspect` |
| Off is above -850 mV, and raising it alone would lose a pass on polarization | Off and depolarized up | off -849.996, depolarized -749.996 | off -849.99, depolarized -749.99 | `passed` on polarization |
| Off is above -850 mV | Off up | off -849.996 | off -849.99 | `failed`, unless it passes on polarization |

So rounding never costs a station its pass. Close to the limits of the 100 mV criterion, it can give
one: a station that's under 0.01 mV short of 100 mV can pass, and so can one with a depolarized
reading of -199.996.

## Re-surveys

A reading is *replaced* if a later survey that isn't withdrawn has a reading at its chainage, or
covers that chainage. The later survey is the one walked later, or on the same day the one uploaded
later. Its reading wins a chainage that they share, even if its timing is unverified. A replaced
reading is on no profile, work list or sheet. It stays in the archive, where `replaced_by` is the
number of the earliest of the surveys that replace it.

A survey *covers* the pipe between two of its `passed` or `failed` readings that are at most
`max_step_m` apart. Send 0 for spot checks or infill, which then only add stations. A survey covers
nothing beyond its ends, nothing across a wider step, and nothing at all if its timing is unverified.
A `suspect` reading counts as if it weren't there.

An admin can *withdraw* a survey that was uploaded in error, and that can't be undone. Its readings
leave the profile, and those that it had replaced come back, unless another survey still replaces
them.

These mistakes can take a station off the dig list:

- **Whoever sends a file again,** as to supply its timing, **must then send that day's later files
  again too, in order.** Each new upload is later than the rest of its day, so the morning's passes
  would otherwise replace the afternoon's failures.
- **A wrong unit of chainage, such as kilometres, isn't detected, and nor is a file that was cut
  short.** Its readings replace those at the chainages that it gives, until it's withdrawn.
- **A survey that was sent with too wide a step has to be withdrawn,** since sending it again doesn't
  narrow what it covers.

## Routes

All but `POST /login` and `GET /healthz` need the bearer token.

| Route | What it does |
|-|-|
| `POST /login`, `POST /logout` | Begins a session for a `name` and `password`, or ends one |
| `POST /password` | Changes your password, given `old_password` and `new_password` |
| `POST /engineers` | Adds an engineer with a `name` and `password` (admin) |
| `GET /engineers` | Lists every account's `name`, `role` and `disabled` (admin) |
| `POST /engineers/:name/disable` | Shuts out an engineer, or an admin who was added before you (admin) |
| `POST /pipelines`, `GET /pipelines` | Registers a pipeline with an `id` and `name`, or lists them |

These are under `/pipelines/:id`:

| Route | What it does |
|-|-|
| `POST /surveys`, `GET /surveys` | Uploads a survey, or lists them with their timing and `max_step_m` |
| `POST /surveys/:number/withdraw` | Takes a mistaken survey out of the profile, given a `reason` (admin) |
| `GET /profile`, `GET /verdicts.csv` | Each station's reading and verdict, by chainage |
| `GET /work-list`, `GET /work-list.csv` | The stations that didn't pass. Narrow it with `action=dig` or `action=repeat` |
| `GET /archive` | Every reading, marked `current`, `replaced` or `withdrawn`, with `replaced_by`. Narrow it with `survey=NUMBER` |

The last three rows take `from_m` and `to_m`, which are both included. A JSON list takes a `limit`,
and if its `next` isn't null, pass that as `cursor` for the rest. A page has up to 100,000 stations,
and a sheet has them all. Long replies are gzipped for clients that accept it.

## Looking after the server

### Limits

- **Stop the server before restoring or moving its data folder,** or uploads that got 201 can be lost.
- The data is also held in memory, where a million readings take about 100 MB.
- The archive is slow where the same chainages were read thousands of times. With 100 posts read
  daily, a page took about 3 s after two years, and 19 s after ten.

### Upgrading

Take a backup first, since an earlier release may refuse a data folder that this one has saved a
survey in. This release opens earlier releases' data with every list unchanged, so its newer rules
don't reach what was stored before them:

- Surveys that were stored before `max_step_m` existed have 0, and cover nothing. To give one a step,
  upload its file again with its date, and then that day's later files, in order.
- Stored surveys aren't rounded again, or checked for volts. Withdraw one that's wrong, or send its
  file again.
- Keys that were used before the release that added `replaced_dig_count` are forgotten, so a retry
  that spans that upgrade is saved again.

### Replacing an admin

1. Restart on the same data with the new admin's `ADMIN_NAME` and `ADMIN_PASSWORD`. The name has to
   be one that no account has had, since the settings never promote, reset or enable an account.
2. Sign in as the new admin, and send `POST /engineers/OLD_NAME/disable`. Until then the old admin
   keeps their powers. Afterwards their sessions are dead, and they can't sign in, even if their
   name is put back in the settings. Their surveys still name them.
3. The engineers whom the old admin added keep their access, so disable any whose password the old
   admin may know. `GET /engineers` lists them all.

An admin who tries to disable themselves, or an admin who was added after them, gets 403.

## What's proved and what's only tested

`stet prove` checks the proofs, and `stet test --scripts` runs the tests.

### Proved

These hold for every input, with three limits:

- A request may still panic. It then fails, and saves nothing.
- The libraries, such as the store, are trusted to do what they say.
- What's said of the profile, the lists, the counts and the archive needs the stored tables to agree
  with each other. That's proved of an empty store and of every change to it, but a data folder isn't
  checked for it at startup.

**Verdicts,** which go by the archived numbers

- Timing is verified exactly when it was measured and both times are within 5% of their settings.
- A station's verdict, criterion and action are those given under "Verdicts" above. So it
  passes on -850 mV only if its off reading is at or below that, and its own survey's timing was
  verified. Without verified timing it's `unverified`.
- A station never passes with an off reading below -3000 mV, or an on reading more than 20 mV above
  its off reading. Until it's replaced or withdrawn, it belongs on the dig list or the repeat list.
- An off reading that isn't negative never passes, and a depolarized one above -200 mV earns no pass.

**Rounding**

- Rounding a row's potentials never passes a station on -850 mV whose off reading was logged above
  that. Nor does it pass one that was logged with an off reading below -3000 mV, or an on reading more
  than 20 mV above it.
- A station that passes on the numbers in its row also passes once they're rounded.
- Each potential goes to one of the two hundredths around it, and one that needs no rounding is
  unchanged. All go to the nearest unless that would give a pass that the first point rules out. Even
  then, a depolarized reading does, unless the station would lose a pass that its row earns.

Those three are about the step that rounds one row. It's only tested that every row goes through that
step with its survey's timing, and that a number's digits are read, rounded and compared correctly.

**Uploads**

- A survey's date, settings, measured times and `max_step_m` are each read from their own field of
  the form, and a blank `max_step_m` is 5.
- A file that's accepted has at least one reading, and no two at the same chainage. That each row
  becomes a reading with the right numbers is only tested.
- In a file that's accepted, at most half of the readings have both on and off from -10 to 10 mV.
  That no other file is refused as volts is only tested.
- Saving a survey keeps its date, timing and `max_step_m`, puts each of its readings in the archive,
  and archives nothing else. It's refused exactly when its pipeline is unknown, its date is in the
  future or its key is used. Which dates count as future is only tested.
- Saving a survey uses up its key, if it has one. Reading that key from the request, and choosing
  between `already_done` and `key_reused`, are only tested.
- `replaced_count` counts just the readings that an upload took out of the profile, and
  `outranked_count` just those of its own that didn't enter it. `replaced_dig_count` counts just the
  replaced ones that had failed. Putting the three counts in the reply is only tested.

**Stored data,** whichever route changes it

- An archived reading, and a survey's date and timing, are never changed or removed. No reading is
  added to a survey that was saved earlier.
- The pipe that a survey is recorded as covering follows from its archived readings, by the rule under
  "Re-surveys" above. All of those readings lie between its `from_m` and `to_m`.
- Only an admin withdraws a survey, and no withdrawal is undone.
- A key is used up only along with a new survey, and is never forgotten or given to another.

**Re-surveys**

- The profile has just the archived readings that are neither withdrawn nor replaced.
- A reading stays on the dig list or the repeat list until its survey is withdrawn, or a later survey
  measures the pipe there. That takes a reading at its chainage, or passed or failed readings on both
  sides of it, at most that survey's `max_step_m` apart. Any reading at its chainage will do, so an
  unverified or suspect one moves a station from the dig list to the repeat list.
- A withdrawn survey leaves no trace in the profile, which depends only on the other surveys'
  numbers, dates, settings and readings.

**Lists**

- A sheet is given one row for each station that belongs in it, and no other, in strictly increasing
  chainage. A station belongs if it's in the profile and the stretch and, for a work list, didn't
  pass and has the action that was asked for. Each row has the profile's reading and its verdict.
- Following the cursors of the profile or the work list gives those same stations, in that order,
  with none skipped or repeated. But an upload or a withdrawal between two pages may change a stretch
  that you've already read.
- Each reading on a page of the archive is an archived one, with its own survey's timing. It's marked
  `withdrawn` if its survey was, `replaced` if a later survey that isn't withdrawn has or covers its
  chainage, and otherwise `current`. Only a replaced one has a `replaced_by`, which is the earliest
  such survey. That the pages have all the readings that were asked for, and just those, is only
  tested.

**Access**

- Every route but `POST /login` and `GET /healthz` needs a credential. Which tokens count as one,
  and that only an admin can add, list or disable accounts, are only tested.

### Checked on every change

The store also checks these as it runs, and refuses to save a change that breaks one:

- No pipeline is removed, and no survey, archived reading, withdrawal or key is changed or removed.
- A reading is archived, and a key is used up, only along with a new survey.
- Only an admin withdraws a survey.
- A chainage's latest reading is an archived one, and only a later survey or a withdrawal puts
  another in its place.

### Only tested

- Each route passes on the pipeline, stretch, filter and form that it was sent, and writes its JSON,
  CSV and gzip correctly. Generated runs of uploads, withdrawals and power failures compare the
  profile, the work lists, the sheets and the archive with a plain model (src/model.tests).
- Each line of a file gives its own station its own reading or else refuses the file, even beside
  stray quotes. Other columns and blank rows change no reading, and the reply names the columns that
  it ignored.
- Numbers are read, rounded and subtracted as in exact arithmetic, and `rounded_count` is right.
- The lists of surveys, of pipelines and of accounts have each item once, whole or in pages.
- Signing in works, and signing out, a new password or being disabled ends a session. No reply to a
  stranger, or to someone whose session has ended, depends on whether a survey was uploaded.
- An admin can disable just the admins who were added before them, and a disabled one stays shut out
  after a restart.
- An acknowledged survey is kept whole through crashes, disk faults and uploads at the same time.
- A retry gets `already_done` and any other upload `key_reused`, after pauses of over a year,
  withdrawals and power failures. Neither is said unless the key's survey was kept, even when uploads
  race through crashes and disk faults.
- The built server takes its largest files (test/largest.py), and stays quick on a line with ten
  walks of 50,000 readings (test/ten_walks.py).
- Earlier releases' data opens with its lists unchanged (test/upgrade.py).

The tests that run the whole server are in src/scenes/, with a file for each subject. NOTES.md has
the rules that must always hold, and the smaller ones that this page leaves out.
