// What a job has to fit around.
import ./timeline { Repeating }
import ./travel { Route }

// Childcare, another job or the like. `times` includes any travel to it and home again.
pub data Commitment { name: Text, times: Repeating }

pub data Seeker {
  commitments: List<Commitment>,
  // From home to each site, by the site's name.
  routes: Map<Text, Route>,
}
