// Control characters in the names that are printed.
import server/scenarios
import ../main { run }
import ./routes { canal, closing_cutting, two_bridges }

with scenarios

test "control characters are replaced in the names of a stretch" {
  source = two_bridges().replace(`"name": "`, `"name": "\n`)
  expect run("plan", source).stderr.count("\u{fffd}") == 3
}

test "a name can't add a line to the timetable" {
  expect run("plan", canal.replace("Mill ", `Mill\n`)).stdout.lines().size == 12
}

fn with_names_after(prefix: Str) -> Text {
  closing_cutting(canal, "2027-06-01T00:00").replace(`"name": "`, `"name": "` + prefix)
}

test "control characters are replaced in every name that's printed" {
  (command, options) = each(
    ("plan", ""),
    ("windows", ""),
    ("plan", "--length 61"),
    ("plan", "--limit 309"),
    ("plan", "--ready 2027-06-03T07:00"),
  )
  replaced = run(command, with_names_after(`\ufffd`.repeat(4)), options)
  expect (replaced.stdout + replaced.stderr).contains("\u{fffd}".repeat(4))
  expect run(command, with_names_after(`\n\r\u001b\u202e`), options) == replaced
}
