// The best times and lemons that this browser keeps.
import storage
import ./rules/scores { Records, Score }

pub live all = @kept.value

live kept = storage.slot("lemonade-lander", Records {})

// Returns whether the score beat an earlier time.
pub fn add(score: Score) -> Bool { @kept.change(it => it.add(score)) }
