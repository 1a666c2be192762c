// Makes up large scores, for timing and testing.

import random

// The pitches, commands and voice names, which come first among a score's names.
const common_count = 400

// `text` has the tokens with a space after each, and `sizes` has the size of each. `picks` says
// which of the distinct `names` each one is.
pub data Score { names: List<Text>, text: List<u8>, sizes: List<u8>, picks: List<u32> }

// In a `typical` score, four tokens in five are common names. In a `uniform` one every name is
// equally likely, which is the worst case for the processor's caches.
pub type Mix = typical | uniform

pub fn make_score(token_count: Size, name_count: Size, mix: Mix) -> Score {
  require name_count > common_count

  var rng = random.new(1)
  var score = Score { names: make_names(name_count, edit rng), text: [], sizes: [], picks: [] }
  for _ in 0..token_count {
    pick = match mix {
      :typical if rng.chance(0.8) => rng.below(common_count)
      :typical => rng.between(common_count, name_count - 1)
      :uniform => rng.below(name_count)
    }

    score.text.extend(score.names[pick])
    score.text.push(' ')
    score.sizes.push(u8(score.names[pick].size))
    score.picks.push(u32(pick))
  }

  score
}

// Common names have 1 to 20 bytes. Identifiers have 4 to 40, and a third of them have over 15.
fn make_names(count: Size, edit rng: random.Rng) -> List<Text> {
  var names = Set<Text>()
  while names.size < count {
    size = if names.size < common_count {
      rng.between(1, 20)
    } else if rng.below(3) == 0 {
      rng.between(16, 40)
    } else {
      rng.between(4, 15)
    }

    names.add(List.filled_by(size, _ => u8(rng.between('a', 'z'))).utf8_lossy())
  }

  names.keys()
}

// Visits the tokens by their known sizes, so that next to no time goes on finding them.
pub inline fn Score.each_token<E>(self, visit: fn([u8]) fails E) fails E {
  var start = 0
  for size in @sizes {
    visit(@text[start..start + size])
    start += size + 1
  }
}
