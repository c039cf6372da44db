// How the report and the CSV both write a number, so that they show the same starts.

pub fn number<D: Decimal>(value: D) -> Text { value.text().without_trailing_zeros() }
