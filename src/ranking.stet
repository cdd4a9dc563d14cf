// Puts a job board's postings in order for one seeker. This is where a caller starts.
import ./posting { Posting }
import ./seeker { Seeker }
import ./timeline { CycleDays, longest_cycle_days }
import ./verdict { Verdict, assess }

pub data Ranked { posting: read Posting, verdict: Verdict }

// The fits come first, by paid hours a week, and then by how many of those are required hours,
// which the seeker can count on. The misses follow, by the share of their required shifts that
// clash, and then by what the rest would pay. Jobs that tie stay in the order that they came in.
pub fn rank(
  seeker: Seeker,
  postings: [Posting],
  max_cycle_days: CycleDays = longest_cycle_days,
) -> List<Ranked> {
  claim result.size == postings.size
  claim every job in result { job.verdict.is_right(seeker, job.posting, max_cycle_days) }

  var ranked = List<Ranked>()
  for posting in postings {
    ranked.push(Ranked { posting, verdict: assess(seeker, posting, max_cycle_days) })
  }

  ranked.sort_by(job => standing(job.verdict))
  ranked
}

fn standing(verdict: Verdict) -> (Int, F64, F64) {
  match verdict {
    :fit(fit) => (
      0,
      -ratio(fit.plan.paid_minutes(), fit.plan.days),
      ratio(fit.plan.optional_minutes(), fit.plan.days),
    )
    :miss(miss) =>
      (1, ratio(miss.clashes.size, miss.required_shifts), -ratio(miss.workable_minutes, miss.days))
    :unchecked(_) => (2, 0.0, 0.0)
  }
}

// There's only one rounding, so ratios that are equal still tie.
fn ratio(part: Int, whole: Int) -> F64 { F64(part) / F64(whole) }
