// A stretch of the description, by the offsets of its bytes.
pub data Span { start: Size, end: Size }

pub fn Span.through(self, last: Span) -> Span { Span { start: @start, end: last.end } }

// Something that's wrong with a stretch of the description.
pub data Flag { span: Span, message: Text }
