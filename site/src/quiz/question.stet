// One question of a set.
import ../rules/cooling { Instant }
import ../rules/units { Mass, Share }
import ./marking { Answer }

// `overall` and `instant` are where to put the sample to see the answer. It has a `mass` if the
// prompt gives one in grams.
pub data Question {
  topic: Text,
  prompt: Text,
  answer: Answer,
  working: Text,
  overall: Share,
  instant: Instant,
  mass: Mass? = none,
}
