// The example in README.md.
import /src/postings_json { read_postings }
import /src/ranking { rank }
import /src/seeker_json { read_seeker }
import /src/verdict { assess }

fn fitting_ids(seeker_json: [u8], postings_json: [u8]) -> List<Text> {
  postings = read_postings(postings_json)
  jobs = rank(read_seeker(seeker_json), postings)
  jobs.filter(job => job.verdict is :fit(_)).map(job => job.posting.id)
}

const demo_seeker: [u8] = embed "../demo/seeker.json"
const demo_postings: [u8] = embed "../demo/postings.json"

expect fitting_ids(demo_seeker, demo_postings) == ["care", "baker"]

test "a caller can get the whole verdict of a job that's been ranked" {
  seeker = read_seeker(demo_seeker)
  postings = read_postings(demo_postings)
  job = rank(seeker, postings)[0]
  :fit(brief) = job.verdict else panic("the best job fits")
  :fit(fit) = assess(seeker, job.posting) else panic("it fits alone too")
  expect fit.plan.start == brief.start and fit.plan.paid_minutes() == brief.paid_minutes
}
