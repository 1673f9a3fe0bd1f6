// Stretches of consecutive words, by their positions in a response.

// `end` is the position just after the last word.
pub data Span { start: Size, end: Size } where start < end

pub fn Span.has(self, position: Int) -> Bool { @start <= position < @end }
