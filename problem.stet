// Why a household has no total.

must only panic explicitly

// Where a source is written: a file in its member's folder, and a line that counts from 1.
pub data Place { file: Text, line: Int }

pub type Problem =
  // A total doesn't fit in 64 bits.
  | total_too_large

pub Problem is Shown {
  fn text(self) -> Text {
    match self {
      :total_too_large => "the amounts are too large to add up"
    }
  }
}
