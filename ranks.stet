// Where the treated unit's score stands among the placebos'.

// Scores that agree to this fraction are tied, so that rounding can't put the treated unit ahead.
const tie_margin = 1e-9

// Of the `out_of` units that were compared, `position` scored at least as high as the treated one.
// Both numbers count the treated unit itself, and the fraction isn't reduced.
pub data Rank { position: Size, out_of: Size } where 1 <= position <= out_of

Rank is Shown {
  fn text(self) -> Text { "{@position}/{@out_of}" }
}

pub fn Rank.p_value(self) -> F64 { F64(@position) / F64(@out_of) }

pub fn rank(score: F64, placebo_scores: [F64]) -> Rank {
  claim result.is_of(score, placebo_scores)

  // The treated unit never comes out ahead of a placebo that equals or beats it.
  claim result.position > placebo_scores.count(other => other >= score)

  rivals = placebo_scores.count(other => other >= score or score - other <= other * tie_margin)
  Rank { position: rivals + 1, out_of: placebo_scores.size + 1 }
}

pub spec fn Rank.is_of(self, score: F64, placebo_scores: [F64]) -> Bool {
  @out_of == 1 + placebo_scores.size
    and @position
      == 1 + placebo_scores.count(other => other >= score or score - other <= other * 1e-9)
}
