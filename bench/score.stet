// Makes up large scores, for timing and testing.

import random

const commands: List<Text> = [
  "c", "d", "e", "f", "g", "a", "b", "rest", "\\p", "\\ff", "\\bar", "\\tie", "\\clef", "\\slur",
  "\\voice", "\\tuplet", "\\fermata", "\\staccato", "\\time-signature", "\\begin-crescendo",
]

const instruments: List<Text> = [
  "alto", "oboe", "horn", "viola", "cello", "timpani", "soprano", "contrabassoon",
  "second-violin-divisi", "offstage-trumpet-in-b-flat-muted",
]

// `text` has the tokens end to end, as a lexer would find them, and `sizes` has the size of each.
// `picks` says which of the distinct `names` each one is.
pub data Score { names: List<Text>, text: List<u8>, sizes: List<u8>, picks: List<u32> }

// In a `typical` score the commands and a few voices make up most of the tokens. In a `uniform` one
// every name is equally likely, which is the worst case for the processor's caches.
pub type Mix = typical | uniform

pub fn make_score(token_count: Size, name_count: Size, mix: Mix) -> Score {
  require name_count >= 1

  var rng = random.new(1)
  var score = Score { names: List.filled_by(name_count, name_at), text: [], sizes: [], picks: [] }
  for _ in 0..token_count {
    choices = match mix {
      :typical => max(name_count >> rng.below(name_count.bit_width()), 1)
      :uniform => name_count
    }

    pick = rng.below(choices)
    score.text.extend(score.names[pick])
    score.sizes.push(u8(score.names[pick].size))
    score.picks.push(u32(pick))
  }

  score
}

fn name_at(at: Int) -> Text {
  if at < commands.size { commands[at] } else { "{instruments[at % instruments.size]}.{at}" }
}

pub fn Score.each_token<E>(self, visit: fn([u8]) fails E) fails E {
  var start = 0
  for size in @sizes {
    visit(@text[start..start + size])
    start += size
  }
}
