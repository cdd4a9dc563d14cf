import ./examples { job, optional, required }
import ./written_examples { board_of }

const entry =
  `{"id": "job", "title": "job", "site": "site", "cycle_days": 8, "earliest_start": "2027-01-04", `
    + `"shifts": [{"days": [1, 8], "from": "22:00", "to": "06:00"}, `
    + `{"days": [2], "from": "05:00", "to": "09:00", "unpaid_minutes": 15, "optional": true}]}`

fn problem(entries: [Text]) -> Text {
  _ = read_postings(board_of(entries)) catch e { return "{e}" }
  "none"
}

test "a posting is read" {
  early = Shift { ..optional(1, 5, 9), unpaid_minutes: 15 }
  expect read_postings(board_of([entry]))
    == [job(8, [required(0, 22, 6), required(7, 22, 6), early])]
}

test "a posting that makes no sense is refused, with the reason" {
  (right, wrong, reason) = each(
    ("[1, 8]", "[1, 9]", "past cycle_days"),
    ("[1, 8]", "[0]", "must be 1 to"),
    ("[1, 8]", "[1, 1]", "two required shifts overlap"),
    ("true", "false", "two required shifts overlap"),
    ("15", "241", "longer than the shift"),
    ("22:00", "10pm", "must be a time"),
    ("2027", "9999", "must be in the years"),
    ("optional", "optinal", "optinal"),
    (`"shifts"`, `"latest_start": "2027-01-03", "shifts"`, "before earliest_start"),
  )
  expect problem([entry.replace(right, wrong)]).contains(reason)
}

expect problem([entry, entry]).contains("same id")
