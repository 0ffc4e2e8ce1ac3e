// These tests run the real main on a simulated machine.
import tasks
import server/scenarios { CommandResult, run_command, start_command, write_file }

// A request as a person would lay it out. Most tests change one part of it.
const valid = """
  \{
    "rules": \{
      "daily_minimum_seconds": 600,
      "tokens": \{"days_per_token": 1, "max_held": 2},
      "milestones": [2]
    },
    "listeners": [\{
      "name": "Ann",
      "now": "2027-01-07T21:30:00-08:00",
      "plays": [\{"start": "2027-01-05T08:00:00-08:00", "seconds": 600, "device": "phone"}],
      "late_plays": [\{"start": "2027-01-06T08:00:00-08:00", "seconds": 700}]
    }]
  }
  """

// A request with a minimum of ten minutes, for tests that need listeners of their own.
fn request_json(listeners: [Text], days_per_token: Int = 7) -> Text {
  rules = """
    \{"daily_minimum_seconds": 600, "tokens": \{"days_per_token": {days_per_token}, "max_held": 2}}
    """
  """
    \{"rules": {rules},"listeners": [{listeners.join(",")}]}
    """
}

fn listener_json(name: Str, now: Str, plays: [Text]) -> Text {
  """
    \{"name": "{name}", "now": "{now}", "plays": [{plays.join(", ")}]}
    """
}

// The device is given as JSON, so that it can be null.
fn play_json(start: Str, seconds: Int, device: Str? = none) -> Text {
  device_field = if device is some(value) { `, "device": ` + value } else { "" }
  """
    \{"start": "{start}", "seconds": {seconds}{device_field}}
    """
}

fn with_tool(scene: fn()) {
  scenarios.run(main, autostart: false, files: [("in", valid)], scene)
}

test "a file or standard input gives a line of JSON for each listener" with scenarios {
  line = [
    `{"name":"Ann","report":{"current_streak":2,"longest_streak":2,"tokens":2,`,
    `"milestones":[{"days":2,"date":"2027-01-06"}],`,
    `"today":{"date":"2027-01-07","seconds_needed":600,"seconds_left":9000,`,
    `"outlook":"spends_token"},"days":[`,
    `{"date":"2027-01-05","seconds":600,"status":"earned","streak":1,"tokens":1,`,
    `"devices":[{"name":"phone","seconds":600}]},`,
    `{"date":"2027-01-06","seconds":700,"status":"earned","streak":2,"tokens":2,`,
    `"devices":[{"name":"unknown","seconds":700}]},`,
    `{"date":"2027-01-07","seconds":0,"status":"open","streak":2,"tokens":2,"devices":[]}]},`,
    `"tokens_returned":["2027-01-06"]}`,
  ].join("")
  with_tool(() => {
    expect run_command("in --json") == CommandResult { stdout: "{line}\n" }
    expect run_command("--json", input: valid) == CommandResult { stdout: "{line}\n" }
  })
}

test "the text report gives the streak, and with --days each date" with scenarios {
  summary = """
    Ann
      streak: 2 days (longest 2)
      tokens: 2
      token returned for 2027-01-06
      milestone: 2 days on 2027-01-06
      today: play 10m more within 2h 30m; missing it spends a token
    """
  dates = [
    "    2027-01-05  earned          10m  streak 1, tokens 1  (phone 10m)\n",
    "    2027-01-06  earned      11m 40s  streak 2, tokens 2  (unknown 11m 40s)\n",
    "    2027-01-07  open             0s  streak 2, tokens 2\n",
  ].join("")
  with_tool(() => {
    expect run_command("in") == CommandResult { stdout: "{summary}\n" }
    expect run_command("in --days") == CommandResult { stdout: "{summary}\n{dates}" }
  })
}

const trip: [u8] = embed "../examples/trip.json"

test "the example prints what README.md shows" with scenarios {
  text = """
    Ann
      streak: 5 days (longest 5)
      tokens: 2
      token returned for 2027-01-03
      milestone: 3 days on 2027-01-03
      today: play 6m more within 2h 30m; missing it spends a token
        2027-01-01  earned          15m  streak 1, tokens 0  (phone 10m, speaker 5m)
        2027-01-02  earned          25m  streak 2, tokens 1  (phone 25m)
        2027-01-03  earned          30m  streak 3, tokens 1  (watch 30m)
        2027-01-04  earned          12m  streak 4, tokens 2  (phone 12m)
        2027-01-05  skipped          0s  streak 4, tokens 2
        2027-01-06  earned          15m  streak 5, tokens 2  (phone 15m)
        2027-01-07  open             4m  streak 5, tokens 2  (phone 4m)
    """
  with_tool(() => {
    write_file("trip.json", trip)
    expect run_command("--days trip.json") == CommandResult { stdout: "{text}\n" }
  })
}

test "a name that's listed twice gets two reports, in the order given" with scenarios {
  now = "2027-01-03T18:00:00Z"
  first = [play_json("2027-01-01T12:00:00Z", 600), play_json("2027-01-03T12:00:00Z", 600)]
  second = [play_json("2027-01-02T12:00:00Z", 600)]
  input = request_json([listener_json("Ann", now, first), listener_json("Ann", now, second)])
  text = """
    Ann
      streak: 1 day (longest 1)
      tokens: 0
      today: earned, and the next day begins in 6h
    Ann
      streak: 1 day (longest 1)
      tokens: 0
      today: play 10m more within 6h; missing it ends the streak
    """
  with_tool(() => {
    expect run_command("", input: input) == CommandResult { stdout: "{text}\n" }
  })
}

test "with no listeners, nothing is printed" with scenarios {
  with_tool(() => {
    expect run_command("", input: request_json([])) == CommandResult {}
    expect run_command("--json", input: request_json([])) == CommandResult {}
  })
}

test "a line break in a listener's name is replaced in text, and kept in JSON" with scenarios {
  input = request_json([listener_json(`A\nB`, "2027-01-03T18:00:00Z", [])])
  with_tool(() => {
    expect run_command("", input: input).stdout.starts_with("A\u{FFFD}B\n")
    expect run_command("--json", input: input).stdout.starts_with(`{"name":"A\nB",`)
  })
}

fn advice_at(now: Str) -> Text {
  printed = run_command("", input: valid.replace("2027-01-07T21:30:00-08:00", now)).stdout
  printed.trim().cut_text("today: ").1 else panic("a report has a line for today")
}

test "the advice for today fits the hour and what's at stake" with scenarios {
  with_tool(() => {
    expect advice_at("2027-01-06T23:00:00-08:00") == "earned, and the next day begins in 1h"
    expect advice_at("2027-01-07T20:00:00+09:00")
      == "play 10m more within 4h; the streak is safe either way"
    expect advice_at("2027-01-09T23:50:00-08:00")
      == "play 10m more within 10m; missing it ends the streak"
    expect advice_at("2027-01-10T23:50:01-08:00")
      == "too late to earn, with 9m 59s left; there's no streak to lose"
  })
}

test "a traveler whose skip would move at midnight is warned" with scenarios {
  plays = [
    play_json("2027-01-02T08:00:00-08:00", 600),
    play_json("2027-01-03T08:00:00-08:00", 600),
    play_json("2027-01-04T08:00:00-08:00", 180),
    play_json("2027-01-06T00:15:00+08:00", 180),
  ]
  input = request_json([listener_json("Ann", "2027-01-05T23:40:00+05:00", plays)])
  text = """
    Ann
      streak: 2 days (longest 2)
      tokens: 0
      today: play 10m more within 20m; missing it ends the streak
    """
  with_tool(() => {
    expect run_command("", input: input) == CommandResult { stdout: "{text}\n" }
  })
}

fn expect_refusal(right: Str, wrong: Str, path: Str, reason: Str) {
  expect run_command("", input: valid.replace(right, wrong))
    == CommandResult { exit_code: 1, stderr: "streaks: \"{path}\": {reason}\n" }
}

test "a mistake in the input is named, and nothing is reported" with scenarios {
  with_tool(() => {
    expect_refusal(
      "21:30:00-08:00",
      "21:30:00",
      "listeners[0].now",
      "must be a time with its clock offset, such as 2027-01-07T21:30:00-08:00",
    )
    expect_refusal("700", "-1", "listeners[0].late_plays[0].seconds", "must be at least 0")
    expect_refusal(
      `_seconds": 600`,
      `_seconds": 0`,
      "rules.daily_minimum_seconds",
      "must be 1 to 86400",
    )
    expect_refusal(`token": 1`, `token": 0`, "rules.tokens.days_per_token", "must be at least 1")
    expect_refusal(
      "late_plays",
      "late_play",
      "listeners[0]",
      "line 11: late_play isn't allowed here. Did you mean late_plays?",
    )
  })
}

test "a missing file or a wrong option exits with 2" with scenarios {
  with_tool(() => {
    expect run_command("x")
      == CommandResult { exit_code: 2, stderr: "streaks: \"x\": no such file or folder\n" }
    expect run_command("--wrong").exit_code == 2
  })
}

// Changes one byte of a valid input, or truncates the input there.
test "damaged input doesn't crash or hang the program" (position: u16, new_byte: u8?) {
  changed =
    with_changes([`{"from": "2027-01-06", "daily_minimum_seconds": 900, "milestones": [1]}`])
  var input = copy each(valid, changed).bytes
  index = Int(position) % input.size
  if new_byte is some(byte) { input[index] = byte } else { input.truncate(index) }
  asked = request.parse(input) catch _ { return }
  _ = tasks.isolated(
    limits: tasks.Limits { cpu: :total(10s), memory: 1 << 30 },
    () => asked.listeners.map(listener => listener.upload(asked.rules)).size,
  )
}

test "a reader that goes away ends the tool with 141" with scenarios {
  with_tool(() => {
    process = start_command("in")
    process.close_output()
    expect process.wait_for_exit(1m) == 141
  })
}

fn with_changes(changes: [Str]) -> Text {
  valid.replace(`"milestones": [2]`, `"milestones": [2], "changes": [` + changes.join(", ") + "]")
}

test "the next minimum follows today, in text and in JSON" with scenarios {
  input = with_changes([
    `{"from": "2027-01-20", "daily_minimum_seconds": 300}`,
    `{"from": "2027-01-10", "daily_minimum_seconds": 900}`,
    `{"from": "2027-01-08", "daily_minimum_seconds": 600}`,
    `{"from": "2027-01-06", "tokens": {"days_per_token": 3, "max_held": 1}, "milestones": []}`,
  ])
  text = """
    Ann
      streak: 2 days (longest 2)
      tokens: 1
      token returned for 2027-01-06
      today: play 10m more within 2h 30m; missing it spends a token
      next minimum: 15m from 2027-01-10
        2027-01-05  earned          10m  streak 1, tokens 1  (phone 10m)
        2027-01-06  earned      11m 40s  streak 2, tokens 1  (unknown 11m 40s)
        2027-01-07  open             0s  streak 2, tokens 1
    """
  with_tool(() => {
    expect run_command("--days", input: input) == CommandResult { stdout: "{text}\n" }
    expect run_command("--json", input: input).stdout
      .contains(`"spends_token"},"next_minimum":{"from":"2027-01-10","seconds":900},"days":[`)
  })
}

test "an empty list of changes is the same as none" with scenarios {
  with_tool(() => {
    expect run_command("--json", input: with_changes([])) == run_command("in --json")
  })
}

fn expect_changes_refused(changes: [Str], message: Str) {
  expect run_command("", input: with_changes(changes))
    == CommandResult { exit_code: 1, stderr: "streaks: {message}\n" }
}

test "a change that's refused is named by its date" with scenarios {
  with_tool(() => {
    expect_changes_refused(
      [
        `{"from": "2027-01-04", "daily_minimum_seconds": 900}`,
        `{"from": "2027-01-04", "milestones": [3]}`,
      ],
      "two changes are from 2027-01-04",
    )
    expect_changes_refused([`{"from": "2027-01-04"}`], "the change from 2027-01-04 has no setting")
    expect_changes_refused(
      [`{"from": "2027-02-30", "daily_minimum_seconds": 900}`],
      "a change is from 2027-02-30, which isn't a date",
    )
  })
}

test "a change's settings have the forms and limits of the first rules" with scenarios {
  with_tool(() => {
    expect_changes_refused(
      [`{"from": "2027-01-04", "daily_minimum_seconds": 86401}`],
      `"rules.changes[0].daily_minimum_seconds": must be 1 to 86400`,
    )
    expect_changes_refused(
      [`{"from": "2027-01-04", "tokens": {"max_held": 1}}`],
      `"rules.changes[0].tokens.days_per_token": is needed`,
    )
    expect_changes_refused(
      [`{"from": "2027-01-04", "daily_minimum_seconds": 900, "milestones": null}`],
      `"rules.changes[0].milestones": is null`,
    )
  })
}

// Returns all that's printed after the date, in a report at 18:00 on January 1.
fn first_day(option: Str, plays: [Text]) -> Text {
  listener = listener_json("Ann", "2027-01-01T18:00:00-08:00", plays)
  input = request_json([listener], days_per_token: 1)
  printed = run_command(option, input: input).stdout
  printed.cut_text("2027-01-01").1 else panic("today is listed")
}

test "a date's devices end its row, and are a list in JSON" with scenarios {
  plays = [
    play_json("2027-01-01T07:00:00-08:00", 300, `"watch"`),
    play_json("2027-01-01T08:00:00-08:00", 240, `"phone"`),
    play_json("2027-01-01T12:00:00-08:00", 360, `"phone"`),
  ]
  ties = [
    play_json("2027-01-01T08:00:00-08:00", 200, `"watch"`),
    play_json("2027-01-01T09:00:00-08:00", 200, `"phone"`),
    play_json("2027-01-01T10:00:00-08:00", 200, `"Phone"`),
    play_json("2027-01-01T11:00:00-08:00", 201, `"tv"`),
  ]
  with_tool(() => {
    expect first_day("--days", plays)
      == "  earned          15m  streak 1, tokens 1  (phone 10m, watch 5m)\n"
    expect first_day("--json", plays)
      .contains(`"devices":[{"name":"phone","seconds":600},{"name":"watch","seconds":300}]`)
    expect first_day("--days", ties)
      .ends_with("tokens 1  (tv 3m 21s, Phone 3m 20s, phone 3m 20s, watch 3m 20s)\n")
  })
}

test "a device that's null or empty is printed as unknown" with scenarios {
  plays = [
    play_json("2027-01-01T08:00:00-08:00", 120, "null"),
    play_json("2027-01-01T09:00:00-08:00", 60, `""`),
    play_json("2027-01-01T10:00:00-08:00", 60, `"unknown"`),
    play_json("2027-01-01T11:00:00-08:00", 0, `"car"`),
  ]
  with_tool(() => {
    expect first_day("--days", plays) == "  open             4m  streak 0, tokens 0  (unknown 4m)\n"
  })
}

test "a line break in a device's name is replaced in text, and kept in JSON" with scenarios {
  plays = [play_json("2027-01-01T12:00:00-08:00", 600, `"a\nb"`)]
  with_tool(() => {
    expect first_day("--days", plays)
      == "  earned          10m  streak 1, tokens 1  (a\u{FFFD}b 10m)\n"
    expect first_day("--json", plays).contains(`"devices":[{"name":"a\nb","seconds":600}]`)
  })
}

// A second listener, whose first play has a device with these bytes between its quotes.
fn with_second_device(name: [u8]) -> List<u8> {
  now = "2027-01-07T12:00:00Z"
  input = request_json([
    listener_json("Ann", now, []),
    listener_json("Bo", now, [play_json("2027-01-07T08:00:00Z", 600, `"NAME"`)]),
  ])
  input.bytes.replace("NAME", name)
}

test "a name that's cut in the middle of an emoji is refused by its byte" with scenarios {
  with_tool(() => {
    write_file("in", with_second_device(`Bo \ud83c`))
    expect run_command("in") == CommandResult {
      exit_code: 1,
      stderr: "streaks: has half of a surrogate pair at byte 283\n",
    }

    write_file("in", with_second_device(concat(["Bo ", [0xF0, 0x9F]])))
    expect run_command("in") == CommandResult {
      exit_code: 1,
      stderr: "streaks: must be JSON in UTF-8, but has a broken character at byte 283\n",
    }

    write_file("in", with_second_device(`Bo \ud83c\udfa7`))
    expect run_command("in --days").stdout.ends_with("(Bo 🎧 10m)\n")
  })
}

// These are valid inside a JSON string, though some look like half of a pair.
table Whole     | written: Str {
  letter        | "é"
  emoji         | "🎧"
  escaped_emoji | `\uD83C\udfa7`
  below_halves  | `\ud7ff`
  above_halves  | `\ue000`
  quote         | `\"`
  backslash     | `\\`
  digits        | "ud83c"
}

fn broken_characters() -> List<List<u8>> {
  halves = [`\ud800`, `\uDBFF`, `\udc00`, `\udfff`].map(half => copy half.bytes)
  halves + [[0xF0, 0x9F], [0x80], [0xED, 0xA0, 0xBC]]
}

fn refusal(input: [u8]) -> Text? {
  _ = request.parse(input) catch e { return "{e}" }
  none
}

test "the first broken text is found in any string" (before: List<Whole>, after: Whole) {
  input = each("", "\u{FEFF}") + with_changes([`{"from": "2027-01-06", "milestones": [1]}`])
  quotes = List.filled_by(input.size, i => i).filter(i => input[i] == '"')
  for pair in quotes.chunks(2) {
    start = input[..pair[0] + 1] + before.map(piece => piece.written).join("")
    for first in broken_characters() {
      for second in broken_characters() + [[]] {
        broken = concat([start, first, after.written, second, input[pair[0] + 1..]])
        expect refusal(broken) is some(message) and message.ends_with(" at byte {start.size}")
      }
    }
  }
}

test "half of a pair is named before a wrong value, but not before a syntax error" {
  broken = valid.replace("phone", `\ud83c`)
  at = valid.find_bytes("phone") else panic("a play has that device")
  expect refusal(broken) == "has half of a surrogate pair at byte {at}"
  expect refusal(broken.replace("600", "-60")) == refusal(broken)
  expect refusal(`{"rules": \ud83c}`) == "must be JSON, but has a syntax error at byte 10"
}
