// Why a call gives no limits. Plans and inspections have refusals of their own.

part of guardband

pub type Refusal =
  | no_spec_limit
  | spec_out_of_order
  | window_closed
  | out_of_range
  | not_a_length
  | too_far_outside

Refusal is Shown {
  fn text(self) -> Text {
    match self {
      :no_spec_limit => "the tolerance has neither a lower nor an upper limit"
      :spec_out_of_order => "the spec limits are out of order, or don't agree with an end at zero"
      :window_closed => "no window is left between the accept limits"
      :out_of_range => "a limit or a band is too large, so use a larger unit"
      :not_a_length => "only units of length can be converted"
      :too_far_outside =>
        "limits can be widened by one uncertainty at most, which is a fraction of 1"
    }
  }
}
