// What a job has to fit around.
import ./timeline { Hours, Repeating, UpToADay }
import ./travel { Route }

// Childcare, another job or the like. `times` includes any travel to it and home again.
pub data Commitment {
  name: Text,
  times: Repeating,
  // True if the seeker can sleep meanwhile, as when they're at home with the children overnight.
  allows_sleep: Bool = false,
}

// The seeker needs `minutes` of unbroken sleep somewhere in each day's `window`. For fixed hours,
// the two are the same length.
pub data Sleep { window: Hours, minutes: UpToADay } where minutes <= window.minutes

pub data Seeker {
  sleep: Sleep,
  commitments: List<Commitment>,
  // From home to each site, by the site's name.
  routes: Map<Text, Route>,
}
