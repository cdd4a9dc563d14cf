import ./draw { draw_mixed_case, limited, walking }
import ./examples { busy, job, optional, required, seeker_with, span }
import ./posting { Shift }
import ./timeline { Hours }

fn order_of(postings: [Posting]) -> Text {
  seeker = seeker_with([busy("children", span(5, 8, 20), 7)])
  rank(seeker, postings).map(ranked => ranked.posting.id).join(", ")
}

expect order_of([]) == ""

test "fits are ranked by the hours a week that can be worked and are paid" {
  expect order_of([
    job(14, [required(0, 9, 21)], "6h"),
    job(7, [required(0, 9, 12), optional(5, 9, 19)], "3h"),
    job(7, [Shift { ..required(0, 9, 18), unpaid_minutes: 120 }], "7h"),
    job(7, [required(0, 9, 17)], "8h"),
  ]) == "8h, 7h, 6h, 3h"
}

fn evening(minutes: Int) -> Shift { Shift { day: 0, hours: Hours { start: 21 * 60, minutes } } }

test "a tie goes to required hours, and then to the board's order" {
  expect order_of([
    job(7, [Shift { ..evening(70), is_required: false }], "optional"),
    job(8, [evening(80)], "z"),
    job(7, [evening(70)], "a"),
  ]) == "z, a, optional"
}

test "misses follow the fits, nearest first, and unchecked jobs come last" {
  saturday = required(5, 9, 17)
  expect order_of([
    Posting { ..job(7, [], "no route"), site: "elsewhere" },
    job(7, [saturday], "all"),
    job(7, [saturday, required(0, 9, 10)], "half and short"),
    job(7, [saturday, required(0, 9, 17)], "half and long"),
    job(7, [optional(5, 9, 17)], "no hours"),
  ]) == "no hours, half and long, half and short, all, no route"
}

// The length of a value's text stands in for the memory that it takes.
test "what's kept for each job on a board doesn't grow with the combined cycle" {
  set_time_limit(120s)
  for seed in 0..100 {
    model = limited(draw_mixed_case(seed), seed, 3000)
    var seeker = walking(model.seeker, seed)
    seeker.commitments.push(busy("birthday", span(0, 18, 20), 365))
    postings = [model.posting]
    kinds_of_clash = model.posting.rota.shifts.size * (seeker.commitments.size + 5)
    expect "{rank(seeker, postings)[0].verdict}".size <= 500 * kinds_of_clash
  }
}
