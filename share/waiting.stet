// Why an order can't be made final yet. The page says it before asking, and the server refuses
// with it.
pub fn waiting_refusal(district: Str) -> Text {
  "{district}'s request is waiting for review. Accept or return it first."
}
