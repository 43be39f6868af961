pub type Problem = not_finite | near_zero | negative_root | out_of_range

pub Problem is Shown {
  fn text(self) -> Text {
    match self {
      :not_finite => "the float is infinite or not a number"
      :near_zero => "the number can't be told from zero within the digit limit"
      :negative_root => "a negative number has no square root"
      :out_of_range => "a result's power of two is outside -2^60 to 2^60"
    }
  }
}
