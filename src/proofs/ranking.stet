part of ranking

spec fn Standing.is_of(self, verdict: Brief) -> Bool {
  match verdict {
    :fit(fit) => @tier == 2
      and @score.equals(fit.paid_minutes, fit.days)
      and @tiebreak.equals(-fit.optional_minutes, fit.days)
    :miss(miss) => @tier == 1
      and @score.equals(-miss.clashing_shifts, miss.required_shifts)
      and @tiebreak.equals(miss.workable_minutes, miss.days)
    :unchecked(_) => @tier == 0 and @score == zero and @tiebreak == zero
  }
}

spec fn Ratio.equals(self, part: Int, whole: Int) -> Bool { @part == part and @whole == whole }

proof fn standings_agree(a: Entry, b: Entry) {
  claim a.standing.is_above(b.standing) == outranks(a.job.verdict, b.job.verdict)
}

proof fn entries_can_be_sorted(entries: [Entry]) {
  claim is_strict_weak_order(entries, (a, b) => a.standing.is_above(b.standing))
}

proof fn sorting_entries_sorts_jobs(sorted: [Entry], unsorted: [Entry]) {
  spec jobs = sorted.map(entry => entry.job)
  spec given = unsorted.map(entry => entry.job)

  require sorted.sorted((a, b) => a.standing.is_above(b.standing))
  require keeps_ties(sorted, unsorted, (a, b) => a.standing.is_above(b.standing))

  claim is_permutation(jobs, given) and is_best_first(jobs) and ties_keep_order(jobs, given)

  prove every j in 0..jobs.size {
    every i in 0..j { not outranks(jobs[j].verdict, jobs[i].verdict) }
  }

  prove every j in 0..jobs.size {
    every i in 0..j {
      outranks(jobs[i].verdict, jobs[j].verdict) or appears_before(given, jobs[i], jobs[j])
    }
  } by {
    standings_agree(sorted[i], sorted[j])
    tied_items_kept_order(sorted, unsorted, i, j, (a, b) => a.standing.is_above(b.standing))
  }
}

spec fn ties_keep_order(jobs: [Ranked], given: [Ranked]) -> Bool {
  every index, job in jobs {
    every at in 0..index {
      outranks(jobs[at].verdict, job.verdict) or appears_before(given, jobs[at], job)
    }
  }
}
