// The example in README.md.
import /src/postings_json { read_postings }
import /src/ranking { rank }
import /src/seeker_json { read_seeker }

fn fitting_ids(seeker_json: [u8], postings_json: [u8]) -> List<Text> {
  postings = read_postings(postings_json)
  jobs = rank(read_seeker(seeker_json), postings)
  jobs.filter(job => job.verdict is :fit(_)).map(job => job.posting.id)
}

const demo_seeker: [u8] = embed "../demo/seeker.json"
const demo_postings: [u8] = embed "../demo/postings.json"

expect fitting_ids(demo_seeker, demo_postings) == ["care", "baker"]
