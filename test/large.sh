#!/bin/sh
# Runs the built program, $PROGRAM, on a very heavy listener, on a million devices, on the longest
# possible history, and on rules that change every day.
set -eu

expect_text() {
  grep -qF -- "$2" "$1" || { echo "expected '$2' in $1, but got: $(head -c 500 "$1")"; exit 1; }
}

rules='"rules":{"daily_minimum_seconds":600,"tokens":{"days_per_token":7,"max_held":2}}'

# A million plays, newest first: 100 a day for 10,000 days, each overlapping the next.
python3 - "$rules" > heavy.json <<'END'
import datetime, sys
plays = []
for day in range(10_000):
    date = datetime.date(2000, 1, 1) + datetime.timedelta(day)
    for minute in range(100):
        start = f"{date}T{8 + minute // 60:02}:{minute % 60:02}:00-05:00"
        plays.append('{"start":"%s","seconds":180}' % start)
listener = '{"name":"heavy","now":"%sT23:00:00-05:00","plays":[%s]}' % (date, ",".join(plays[::-1]))
print('{%s,"listeners":[%s]}' % (sys.argv[1], listener))
END
"$PROGRAM" --json heavy.json > out
expect_text out '"current_streak":10000,'
expect_text out '{"date":"2000-01-01","seconds":6120,'
expect_text out '"devices":[{"name":"unknown","seconds":6120}]'

# A million devices, one for each second, so that a date lists as many as it can.
python3 - "$rules" > devices.json <<'END'
import datetime, sys
plays = []
for second in range(1_000_000):
    start = datetime.datetime(2000, 1, 1) + datetime.timedelta(seconds=second)
    plays.append('{"start":"%sZ","seconds":1,"device":"d%d"}' % (start.isoformat(), second))
listener = '{"name":"devices","now":"2000-01-13T00:00:00Z","plays":[%s]}' % ",".join(plays)
print('{%s,"listeners":[%s]}' % (sys.argv[1], listener))
END
"$PROGRAM" --days devices.json > out
expect_text out '24h  streak 1, tokens 0  (d0 1s, d1 1s, d10 1s, d100 1s, '
expect_text out ', d999998 1s, d999999 1s)'

# One play that lasts from the first time that's allowed to the last.
cat > long.json <<END
{$rules,"listeners":[{"name":"long","now":"9999-12-30T23:59:59Z",
 "plays":[{"start":"0000-01-02T00:00:00Z","seconds":9223372036854775807}]}]}
END
"$PROGRAM" --json long.json | head -c 500 > out
expect_text out '"current_streak":3652423,'

# A change on each of 200,000 dates. The first brings 200,000 milestones, which the others leave be.
python3 - > changes.json <<'END'
import datetime, json
count = 200_000
dates = [str(datetime.date(2000, 1, 1) + datetime.timedelta(day)) for day in range(count + 1)]
changes = [{"from": date, "daily_minimum_seconds": 600 + day % 2} for day, date in enumerate(dates)]
changes[0]["milestones"] = list(range(count, 0, -1))
tokens = {"days_per_token": 7, "max_held": 2}
plays = [{"start": "2000-01-01T00:00:00Z", "seconds": count * 86_400}]
print(json.dumps({
    "rules": {"daily_minimum_seconds": 600, "tokens": tokens, "changes": changes[::-1]},
    "listeners": [{"name": "changes", "now": f"{dates[-2]}T12:00:00Z", "plays": plays}],
}))
END
"$PROGRAM" changes.json > out
expect_text out 'milestone: 200,000 days on 2547-07-31'
expect_text out 'next minimum: 10m from 2547-08-01'
