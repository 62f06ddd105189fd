// A rank in any table, and how it's written.
import ./wording { ordinal }

// The number is one more than the number ahead, so it isn't a position in the table.
pub data Rank { number: Int, is_shared: Bool }

// A higher score is better. `field` includes the entry that's being ranked.
pub fn rank_among<T, S: Ordered + Equal>(field: [T], own: T, score: pure fn(T) -> S) -> Rank {
  claim every at in 0..field.size {
    if score(field[at]) == score(own) {
      result.is_shared
        == any other in 0..field.size { other != at and score(field[other]) == score(own) }
    }
  }

  own_score = score(own)
  ahead = field.count(other => score(other) > own_score)
  level = field.count(other => score(other) == own_score)
  Rank { number: ahead + 1, is_shared: level > 1 }
}

pub fn Rank.in_figures(self) -> Text {
  if @is_shared { "={@number}" } else { "{@number}" }
}

pub fn Rank.in_words(self) -> Text {
  if @is_shared { "joint {ordinal(@number)}" } else { ordinal(@number) }
}
