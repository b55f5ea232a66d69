// A stretch of the description, by the offsets of its bytes.
pub data Span { start: Size, end: Size }

pub fn Span.through(self, last: Span) -> Span { Span { start: @start, end: last.end } }

// Something that's wrong with a stretch of the description.
pub data Flag { span: Span, message: Text }

pub spec fn is_flagged(span: Span, flags: [Flag]) -> Bool {
  any flag in flags { flag.span == span }
}

// Joins what several checks found, in the order of the text. Two of them may find the same thing.
pub fn collect(found: [List<Flag>]) -> List<Flag> {
  claim every flags in found {
    every flag in flags { result.has(flag) }
  }

  var all = Set<Flag>()
  for flags in found { all.extend(flags) }
  all.keys().sorted_by(flag => flag.span.start)
}
