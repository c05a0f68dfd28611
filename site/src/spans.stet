// A stretch of a letter, counted in bytes.
pub data Span { start: Int, end: Int }

pub fn Span.size(self) -> Int { @end - @start }

pub fn Span.of_text(self, text: Str) -> Str { text[@start..@end] }

// A caret at either end counts as inside.
pub fn Span.touches(self, position: Int) -> Bool { @start <= position <= @end }

// This is negative inside the span.
pub fn Span.distance_from(self, position: Int) -> Int { max(@start - position, position - @end) }

pub fn Span.contains(self, other: Span) -> Bool { @start <= other.start and other.end <= @end }

pub fn Span.overlaps(self, other: Span) -> Bool { @start < other.end and other.start < @end }

// Neither is empty, so no span is before itself.
pub spec fn Span.is_before(self, other: Span) -> Bool { @start < @end <= other.start < other.end }
