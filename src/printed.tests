// Reads back what the report prints, for the tests.

// The word may be a bearing, or have commas.
pub fn number(word: Str) -> F64 {
  word.trim_suffix("°").replace(",", "").to_float() else panic("{word} isn't a number")
}
