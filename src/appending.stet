// Why the rules still hold when more events are added.

import ./rules { covers, is_pair, is_triple, vouches_for_frames }
import ./timeline { Event }

pub proof fn covers_more(before: [Event], after: [Event], middle: Int, end: Int) {
  require covers(before, 0, middle), covers(after, middle, end)
  claim covers(before + after, 0, end)
}

pub proof fn pairs_stay(before: [Event], after: [Event]) {
  claim every i in 0..before.size {
    if is_pair(before, i) { is_pair(before + after, i) }
  }

  claim every i in 0..after.size {
    if is_pair(after, i) { is_pair(before + after, before.size + i) }
  }
}

pub proof fn vouches_for_more(before: [Event], after: [Event]) {
  require vouches_for_frames(before), vouches_for_frames(after)
  claim vouches_for_frames(before + after)

  pairs_stay(before, after)
}
