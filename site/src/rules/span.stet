// The ends of a range of whole numbers, for a type and its slider to share. Both are included.
pub data Span { low: Int, high: Int }
