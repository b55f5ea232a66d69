// Decides which group the caret is at.
import ./description { Description }
import ./flag { Span }
import ./locate { Extent, locate }
import ./places { Place }

// `extent` is what to highlight in the group.
pub data Focus { group: Size, extent: Extent? }

// Something in the text that stands for a group. `phrase` is the words that go with it.
type Anchor { span: Span, phrase: Span, focus: Focus? }

// Returns the focus of whatever is nearest to the caret. It's none at a leaf of a group that the
// book doesn't have, since drawing some other group there would mislead.
pub fn at_caret(described: Description, caret: Size) -> Focus? {
  nearest = try anchors(described).min_by(anchor => {
    (distance(anchor.phrase, caret) > 1, distance(anchor.span, caret))
  })

  nearest.focus
}

// It's 0 inside the span, and 1 just after it, where the caret is while she types.
fn distance(span: Span, caret: Size) -> Int {
  if caret < span.start { span.start - caret + 1 } else { max(caret - span.end + 1, 0) }
}

fn anchors(described: Description) -> List<Anchor> {
  groups = described.book.groups
  var found = described.mentions.map(mention => {
    Anchor {
      span: mention.place,
      phrase: mention.phrase,
      focus: on_extent(described, mention.extent),
    }
  })

  // A leaf that isn't in the book may still belong to one of its groups.
  mentioned = Set.of(described.mentions.map(mention => mention.place))
  for place in described.places {
    if not mentioned.has(place.span) and place.target is :leaves(name, _) {
      group = groups.find_where(group => group.signature == name.signature)
      focus = group.map(index => Focus { group: index, extent: none })
      found.push(Anchor { span: place.span, phrase: place.span, focus })
    }

    if not mentioned.has(place.span) and place.unit() == :leaf {
      found.push(Anchor { span: place.span, phrase: place.span, focus: on_place(described, place) })
    }
  }

  for at, group in groups {
    found.push(Anchor {
      span: group.span,
      phrase: group.span,
      focus: Focus { group: at, extent: none },
    })
  }

  pages = described.pages else return found
  var page = 0
  for run in pages.runs {
    if page >= described.book.page_count() { break }
    focus = on_extent(described, Extent { first_page: page, last_page: page })
    is_stated = run.numbering is not :left_over
    if is_stated {
      found.push(Anchor { span: run.span, phrase: run.span, focus })
    }

    page += run.page_count()
  }

  found
}

fn on_place(described: Description, place: Place) -> Focus? {
  extent = locate(place, described.book, described.pages) catch _ { return none }
  on_extent(described, extent)
}

fn on_extent(described: Description, extent: Extent) -> Focus {
  Focus { group: described.book.leaves[extent.first_leaf()].group, extent }
}

// Returns the group at the bar, and the leaf if one is highlighted.
fn at_bar(marked: Str) -> Text {
  described = Description.read(marked.replace("|", ""))
  focus = at_caret(described, marked.find('|') else panic("there's no bar")) else return "none"
  extent = focus.extent else return "{described.book.groups[focus.group].signature}"
  "{described.book.leaves[extent.first_leaf()].name}"
}

expect ["|A-F8 G4", "A|-F8 G4", "A-|F8 G4", "A-F8| G4", "A-F8 G4|"].map(text => at_bar(text))
  == ["A", "B", "F", "F", "G"]

expect at_bar("A-F8 G4, pp. [8], |96.") == "A5"
expect at_bar("A-F8 G4, pp. [8], 96. Tear to p. 1|1.") == "B2"
expect at_bar("A-F8 G4, pp. vii, ff. 4|8.") == "A5"
expect at_bar("A-F8 G4. Tear to B2. |Lacks the final blank G4.") == "G4"
expect at_bar("A-F8 (lacks C|3) G4") == "C3"
expect at_bar("A-F8 G4. Lacks C9|") == "C"
expect at_bar("A-F8 G4. Lacks H1|") == "none"
expect at_bar("A-F8 G4, ff. [4], 48. Lacks G4. Plate facing |f. 21.") == "D1"
expect at_bar("A-F8 G4, ff. [4], 48. Tear to gathering B (f. 1|2).") == "B8"
expect at_bar("A-F8 G4, ff. [4], 48. Tear to f. 49|") == "none"
expect at_bar("|") == "none"
