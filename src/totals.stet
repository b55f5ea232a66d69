// "52 leaves, pp. [8], 96" gives a total and then how it's numbered, but "2 leaves, 100 pp." is one
// statement. Only the size of the book tells them apart, so both readings are kept until it's
// known.
part of pagination

// Each parting is the statements that it would be, with a semicolon beside a lone count of leaves.
pub type Statement { pub readonly whole: Pagination, pub readonly partings: List<List<Pagination>> }
  claim every parts in @partings { is_parting_of(parts, @whole) }

spec fn is_parting_of(parts: [Pagination], whole: Pagination) -> Bool {
  parts.size >= 2 and parts.sum(part => stated_pages_in(part.runs)) == stated_pages_in(whole.runs)
}

fn Statement.read(tokens: Tokens, items: [Item], edit flags: List<Flag>) -> Statement {
  whole = read_runs(tokens, items, edit flags)

  // The total changes if a label reaches across, as "leaves" does in "96 pp., [4], 48 leaves".
  partings = find_partings(tokens, items).filter(parts => {
    parts.size >= 2 and parts.sum(part => part.page_count()) == whole.page_count()
  })

  Statement { whole, partings }
}

// Those whose totals agree come first, so the total of "ff. 51, [1 leaf], 52 leaves" is the 52.
fn find_partings(tokens: Tokens, items: [Item]) -> List<List<Pagination>> {
  last = items.size - 1
  leads = last > 0 and is_lone_count(tokens, items[..1])
  trails = last > 0 and is_lone_count(tokens, items[last..])
  var ways = List<List<[Item]>>()
  if leads and trails and last > 1 { ways.push([items[..1], items[1..last], items[last..]]) }
  if leads { ways.push([items[..1], items[1..]]) }
  if trails { ways.push([items[..last], items[last..]]) }

  ways.retain(parts => parts.all(part => is_labeled(tokens, part)))
  partings = ways.map(parts => parts.map(part => {
    // The whole statement has had these flags.
    var repeated = List<Flag>()
    read_runs(tokens, part, edit repeated)
  }))

  partings.sorted_by(parts => parts.any(part => part.page_count() != parts[0].page_count()))
}

spec fn are_each_over_half(parts: [Pagination], book_pages: Int) -> Bool {
  every part in parts { 2 * stated_pages_in(part.runs) > book_pages }
}

// Whether the statement is among those `found`: in parts if each is over half the book, and
// otherwise whole. One whose runs add up to the book is never split.
pub spec fn is_settled(statement: Statement, book_pages: Int, found: [Pagination]) -> Bool {
  is_whole = found.has(statement.whole)
  is_parted = any parts in statement.partings {
    are_each_over_half(parts, book_pages) and every part in parts { found.has(part) }
  }

  may_part = any parts in statement.partings { are_each_over_half(parts, book_pages) }
  (if may_part { is_parted } else { is_whole })
    and if stated_pages_in(statement.whole.runs) == book_pages { is_whole }
}

proof fn two_parts_over_half_exceed_the_book(parts: [Pagination], book_pages: Int) {
  require parts.size >= 2, book_pages >= 0, are_each_over_half(parts, book_pages)
  claim parts.sum(part => stated_pages_in(part.runs)) > book_pages
}

fn Statement.parts(self, book_pages: Int) -> List<Pagination> {
  claim is_settled(self, book_pages, result)
  claim if stated_pages_in(@whole.runs) == book_pages { result == [@whole] }

  parts = @partings.first_where(parts => parts.all(part => 2 * part.page_count() > book_pages))
    else return [@whole]

  prove if book_pages >= 0 { stated_pages_in(@whole.runs) > book_pages } by {
    two_parts_over_half_exceed_the_book(parts, book_pages)
  }

  parts
}

// Returns the statement that the book's numbers come from, and the others.
pub fn settle(statements: [Statement], book_pages: Int) -> (Pagination?, List<Pagination>) {
  claim every statement in statements {
    is_settled(statement, book_pages, all_of(result.0, result.1))
  }

  var all = statements.flat_map(statement => statement.parts(book_pages))
  at = all.find_min_by(stated => (stated.is_lone_count, not stated.is_headed, stated.span.start))
    else return (none, [])

  main = all.remove(at)
  (main, all)
}

// So none is there both whole and in parts. As a claim of `settle`, this slows its callers' proofs.
pub proof fn settling_adds_no_statement(statements: [Statement], book_pages: Int) {
  claim if settle(statements, book_pages) returns (main, others) {
    every stated in all_of(main, others) {
      any statement in statements { statement.parts(book_pages).has(stated) }
    }
  }
}

pub spec fn all_of(main: Pagination?, others: [Pagination]) -> [Pagination] {
  if main is some(stated) { others + [stated] } else { others }
}
