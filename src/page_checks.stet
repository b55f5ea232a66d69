// Checks the stated pages or leaves against the book, and against one another.
import ./book { Book, count_leaves }
import ./flag { Flag, is_flagged }
import ./pagination { Pagination, stated_pages_in }

pub spec fn has_two_per_leaf(stated: Pagination, book: Book) -> Bool {
  stated_pages_in(stated.runs) == 2 * book.leaves.size
}

pub fn check_pages(book: Book, pages: Pagination?, missing_count: Size) -> List<Flag> {
  claim result.is_empty() == not (pages is some(stated) and not has_two_per_leaf(stated, book))
  claim if pages is some(stated) and not result.is_empty() { is_flagged(stated.span, result) }

  stated = pages else return []
  excess = stated.page_count() - book.page_count()
  if excess == 0 { return [] }

  var (message, hint) = if stated.has_only_leaves() {
    total = count_leaves(stated.page_count() / 2)
    made = "the formula's {book.leaves.size}"
    ("The statement comes to {total}, which is {difference(excess / 2)} for {made}.", "the")
  } else {
    made = "{count_leaves(book.leaves.size)} ({book.page_count()} pages)"
    total = if stated.runs.all(run => run.unit is :page) {
      "pages come to {stated.page_count()}"
    } else {
      "leaves and pages come to {stated.page_count()} pages"
    }

    ("The stated {total}, which is {difference(excess)} for {made}.", "the pages of")
  }

  if excess == -2 * missing_count { message.add(" Count {hint} missing leaves too.") }
  [Flag { span: stated.span, message }]
}

pub spec fn flags_left_over(stated: Pagination, flags: [Flag]) -> Bool {
  every run in stated.runs {
    run.numbering is not :left_over or is_flagged(run.span, flags)
  }
}

pub fn check_left_over(stated: Pagination) -> List<Flag> {
  claim flags_left_over(stated, result)

  stated.runs.filter(run => run.numbering is :left_over).map(run => Flag {
    span: run.span,
    message: "An odd number of pages comes before these leaves, so one side is left over.",
  })
}

pub spec fn is_compared(other: Pagination, stated: Pagination, flags: [Flag]) -> Bool {
  flags_left_over(other, flags)
    and (stated_pages_in(other.runs) == stated_pages_in(stated.runs)
      or is_flagged(other.span, flags))
}

pub fn check_restated(others: [Pagination], stated: Pagination) -> List<Flag> {
  claim every other in others { is_compared(other, stated, result) }

  total = stated.page_count()
  first = if stated.has_only_leaves() { count_leaves(total / 2) } else { "{total} pages" }
  differences = others.filter(other => other.page_count() != total).map(other => {
    count = other.page_count()
    message = if other.has_only_leaves() {
      "This comes to {count_leaves(count / 2)}, but the book is also stated as {first}."
    } else if stated.has_only_leaves() {
      "These pages come to {count}, but the book is also stated as {first}."
    } else {
      "These pages come to {count}, but they're also stated as {total}."
    }

    Flag { span: other.span, message }
  })

  differences + others.flat_map(other => check_left_over(other))
}

fn difference(excess: Int) -> Text {
  if excess > 0 { "{excess} too many" } else { "{-excess} too few" }
}
