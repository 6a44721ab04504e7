# Close-Interval Survey Archive

An HTTP service for corrosion engineers. It takes each day's survey of a buried pipeline, archives
the pipe-to-soil readings by chainage, gives every station a verdict, and lists those that need
digging or a repeat survey.

## Running it

    stet build
    ADMIN_NAME=chief ADMIN_PASSWORD='a long password' tmp/main

It listens on `HOST` (127.0.0.1) and `PORT` (8080), and keeps its data in the folder `DATA` (data).
The data is also held in memory, where a million readings take about 100 MB. In another terminal:

    url=http://127.0.0.1:8080
    token=$(curl -s $url/login --json '{"name":"chief","password":"a long password"}' |
      sed 's/.*"token":"\([^"]*\)".*/\1/')
    api() { curl -s --compressed -H "Authorization: Bearer $token" "$@"; }

    api $url/pipelines --json '{"id":"north","name":"North trunk line"}'
    printf 'chainage_m,on_mv,off_mv\n0,-1120,-905\n2.5,-1040,-812\n' > /tmp/day.csv
    api $url/pipelines/north/surveys -F readings=@/tmp/day.csv -F surveyed_on=2027-01-06 \
      -F cycle_on_ms=800 -F cycle_off_ms=200 -F measured_on_ms=801 -F measured_off_ms=199
    api $url/pipelines/north/profile
    api "$url/pipelines/north/work-list.csv?action=dig"

## Survey files and verdicts

A file is CSV with the columns `chainage_m`, `on_mv` and `off_mv`, and optionally `depolarized_mv`.
Numbers have at most two decimal places. Its rows may be in any order, and there may be 50,000 of
them, in 16 MiB. Leave out the form's two `measured_` fields if the timing wasn't measured. Timing is
verified when each of them is within 5% of its `cycle_` setting.

A station gets the first row that fits:

| Station | Verdict | Criterion | Action |
|-|-|-|-|
| Timing isn't verified | `unverified` | `instant_off_850_mv` | `repeat` |
| Off is at or below -850 mV | `passed` | `instant_off_850_mv` | |
| No depolarized potential | `failed` | `instant_off_850_mv` | `dig` |
| Depolarized is negative, and off is at least 100 mV below it | `passed` | `polarization_100_mv` | |
| Otherwise | `failed` | `polarization_100_mv` | `dig` |

## Routes

All but `POST /login` and `GET /healthz` need the bearer token.

| Route | What it does |
|-|-|
| `POST /login`, `POST /logout` | Begins a session for a `name` and `password`, or ends one |
| `POST /password` | Changes your password, given `old_password` and `new_password` |
| `POST /engineers` | Adds an engineer with a `name` and `password` (admin) |
| `POST /engineers/:name/disable` | Shuts an engineer out (admin) |
| `POST /pipelines`, `GET /pipelines` | Registers a pipeline with an `id` and `name`, or lists them |

These are under `/pipelines/:id`:

| Route | What it does |
|-|-|
| `POST /surveys`, `GET /surveys` | Uploads a survey, or lists them with their timing |
| `POST /surveys/:number/withdraw` | Takes a mistaken survey out of the profile, given a `reason` (admin) |
| `GET /profile`, `GET /verdicts.csv` | Each station's reading and verdict, by chainage |
| `GET /work-list`, `GET /work-list.csv` | The stations that didn't pass. Narrow it with `action=dig` or `action=repeat` |
| `GET /archive` | Every reading, marked `current`, `replaced` or `withdrawn`. Narrow it with `survey=NUMBER` |

The last three rows take `from_m` and `to_m`, which are both included. A JSON list takes a `limit`,
and if its `next` isn't null, pass that as `cursor` for the rest. A page has up to 100,000 stations,
and a sheet has them all. Long replies are gzipped for clients that accept it.

## How sure it is

**Proved,** for every input, taking the store library's word for what its tables do:

- Timing is verified exactly when it was measured and both times are within 5% of their settings.
- A station's report says that it passed -850 mV instant-off exactly when its off reading is at or
  below that and its own survey's timing was verified. Without verified timing it says `unverified`.
  Its verdict, criterion and action are those in the table above.
- The work list's filter picks exactly the stations that didn't pass.
- Saving a survey puts each of its readings in the archive. No route changes or removes an archived
  reading, or a survey's date or timing.
- After every change, each station in the profile has the latest archived reading at its chainage,
  leaving out withdrawn surveys, and no chainage that has such a reading is missing.
- Only an admin withdraws a survey, and no withdrawal is undone.

The profile is stored by chainage, which is what makes it strictly increasing with one reading for
each station.

**Checked on every change,** which isn't saved if it fails: the rules above on what's never changed
or removed, that a station shows an archived reading, and that only a later survey or a withdrawal
replaces it.

**Only tested:** reading the file and the form, cutting lists to a stretch and into pages, writing
JSON and CSV, compression, sign-in, and that an acknowledged survey is kept whole through crashes,
disk faults and uploads at the same time. test/largest.py sends the built server its largest files.

NOTES.md has the open questions and the smaller rules.
