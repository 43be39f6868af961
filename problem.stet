pub type Problem = not_finite | near_zero | negative_root | out_of_range | not_decimal | too_long

pub Problem is Shown {
  fn text(self) -> Text {
    match self {
      :not_finite => "the float is infinite or not a number"
      :near_zero => "the number can't be told from zero within the digit limit"
      :negative_root => "a negative number has no square root"
      :out_of_range => "a result's power of two is outside -2^60 to 2^60"
      :not_decimal => "the text isn't a decimal, such as -52.5 or 5.25e1"
      :too_long => "the decimal is too long, or its power of ten is too far from 0"
    }
  }
}
