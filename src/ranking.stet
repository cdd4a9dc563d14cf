// Puts a job board's postings in order for one seeker. This is where a caller starts.
import ./brief { Brief }
import ./posting { Posting }
import ./seeker { Seeker }
import ./timeline { CycleDays, longest_cycle_days }
import ./verdict { assess }

part proofs/ranking

// For the whole verdict, pass the posting to `assess`.
pub data Ranked { posting: read Posting, verdict: Brief }

// The fits come first, by paid hours a week, and then by how many of those are required hours,
// which the seeker can count on. The misses follow, by the share of their required shifts that
// clash, and then by what the rest would pay. Jobs that tie stay in the order that they came in.
pub fn rank(
  seeker: Seeker,
  postings: [Posting],
  max_cycle_days: CycleDays = longest_cycle_days,
) -> List<Ranked> {
  // Each posting appears once, with the verdict that it would get alone.
  claim is_permutation(postings_of(result), postings)
  claim every job in result {
    job.verdict.is_of(assess(seeker, job.posting, max_cycle_days))
  }

  claim every job in result {
    identical(job.verdict, Brief(assess(seeker, job.posting, max_cycle_days)))
  }

  claim is_best_first(result)

  // Of two jobs that tie, the one that came in first is above.
  claim every index, job in result {
    every above in result[..index] {
      outranks(above.verdict, job.verdict) or appears_before(postings, above.posting, job.posting)
    }
  }

  var jobs = List<Ranked>()
  for index, posting in postings {
    invariant identical(postings_of(jobs), postings[..index])

    jobs.push(Ranked { posting, verdict: Brief(assess(seeker, posting, max_cycle_days)) })
  }

  best_first(jobs)
}

fn best_first(take jobs: List<Ranked>) -> List<Ranked> {
  claim is_permutation(result, old jobs)
    and is_best_first(result)
    and ties_keep_order(result, old jobs)

  var entries = List<Entry>()
  for index, job in take jobs {
    invariant identical(entries.map(entry => entry.job), (old jobs)[..index])

    entries.push(Entry { standing: standing(job.verdict), job })
  }

  spec unsorted = entries
  proof entries_can_be_sorted(entries)
  entries.sort_with((a, b) => a.standing.is_above(b.standing))
  spec sorted = entries
  proof sorting_entries_sorts_jobs(sorted, unsorted)
  var ranked = List<Ranked>()
  for index, entry in take entries {
    invariant identical(ranked, sorted[..index].map(done => done.job))

    ranked.push(entry.job)
  }

  ranked
}

pub spec fn postings_of(jobs: [Ranked]) -> [Posting] { jobs.map(job => copy job.posting) }

pub spec fn is_best_first(jobs: [Ranked]) -> Bool {
  every index, job in jobs {
    every at in 0..index { not outranks(job.verdict, jobs[at].verdict) }
  }
}

// The cycles differ in length, so each side of a comparison is scaled by the other's.
pub spec fn outranks(verdict: Brief, other: Brief) -> Bool {
  match (verdict, other) {
    (:fit(a), :fit(b)) => {
      lead = a.paid_minutes * b.days - b.paid_minutes * a.days
      required_lead = (a.paid_minutes - a.optional_minutes) * b.days
        - (b.paid_minutes - b.optional_minutes) * a.days
      lead > 0 or (lead == 0 and required_lead > 0)
    }
    (:miss(a), :miss(b)) => {
      lead = b.clashing_shifts * a.required_shifts - a.clashing_shifts * b.required_shifts
      lead > 0 or (lead == 0 and a.workable_minutes * b.days > b.workable_minutes * a.days)
    }
    (:fit(_), _) | (:miss(_), :unchecked(_)) => true
    else => false
  }
}

// A standing is worked out once, and not for each comparison.
type Entry { standing: Standing, job: Ranked }
  claim @standing.is_of(@job.verdict)

// Each field breaks ties in the one before it, and higher is better.
data Standing { tier: Int, score: Ratio, tiebreak: Ratio }

fn standing(verdict: Brief) -> Standing {
  claim result.is_of(verdict)

  match verdict {
    :fit(fit) => Standing {
      tier: 2,
      score: Ratio { part: fit.paid_minutes, whole: fit.days },
      tiebreak: Ratio { part: -fit.optional_minutes, whole: fit.days },
    }
    :miss(miss) => Standing {
      tier: 1,
      score: Ratio { part: -miss.clashing_shifts, whole: miss.required_shifts },
      tiebreak: Ratio { part: miss.workable_minutes, whole: miss.days },
    }
    :unchecked(_) => Standing { tier: 0, score: zero, tiebreak: zero }
  }
}

fn Standing.is_above(self, other: Standing) -> Bool {
  if @tier != other.tier { return @tier > other.tier }
  @score.exceeds(other.score)
    or (not other.score.exceeds(@score) and @tiebreak.exceeds(other.tiebreak))
}

data Ratio { part: Int, whole: Int } where whole > 0

const zero = Ratio { part: 0, whole: 1 }

fn Ratio.exceeds(self, other: Ratio) -> Bool {
  i128(@part) * i128(other.whole) > i128(other.part) * i128(@whole)
}
