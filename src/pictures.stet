// Plates, which are bound between leaves, and illustrations, which are printed on them.
import ./book { Book }
import ./flag { Flag, Span }
import ./locate { gap_beside, locate }
import ./notes { Note }
import ./pagination { Pagination }
import ./wording { Picture }

// The pictures of one kind in one place. For plates, `slot` is how many leaves come before them,
// and for illustrations it's the position of their page. `leaf` is the one that the note names.
pub data Site {
  kind: Picture,
  slot: Size,
  leaf: Size,
  count: Int,
  missing: Int,
  phrases: List<Span>,
}

pub data Pictures {
  // In the order of their slots.
  sites: List<Site>,
  // Pictures that the description counts without saying where they are.
  unplaced: List<(Picture, Int)>,
}

pub fn Site.is_plate(self) -> Bool { @kind is not :illustration }

pub fn Pictures.plates(self) -> List<Site> { @sites.filter(site => site.is_plate()) }

// This counts maps and the frontispiece too, whether they're placed or not.
pub fn Pictures.plate_count(self) -> Int {
  loose = @unplaced.filter(((kind, _)) => kind is not :illustration)
  @plates().sum(site => site.count) + loose.sum(((_, count)) => count)
}

pub fn find(notes: [Note], book: Book, pages: Pagination?) -> (Pictures, List<Flag>) {
  var sites = List<Site>(), unplaced = List<(Picture, Int)>(), flags = List<Flag>()
  for note in notes {
    for site in sites_in(note, book, pages, edit flags) { merge(edit sites, site) }
  }

  // A frontispiece is at the front, unless some note has said where else it is.
  for note in notes {
    if note.topic == :picture(:frontispiece) and note.places.is_empty() and book.leaves.size > 0 {
      slot = sites.first_where(site => site.kind is :frontispiece)?.slot else 0
      merge(edit sites, site_for(note, :frontispiece, slot, 0, 1))
    }
  }

  flags.append(notes.filter_map(note => check_uncounted_loss(note, sites)))
  flags.append(check_other_names(notes, sites))
  for kind in [Picture.plate, Picture.map, Picture.illustration] {
    left = check_total(kind, notes, sites, edit flags)
    if left > 0 { unplaced.push((kind, left)) }
  }

  sites.sort_by(site => site.slot)
  (Pictures { sites, unplaced }, flags)
}

fn site_for(note: Note, kind: Picture, slot: Size, leaf: Size, count: Int) -> Site {
  Site {
    kind,
    slot,
    leaf,
    count,
    missing: if note.is_missing { count } else { 0 },
    phrases: [note.span],
  }
}

fn sites_in(note: Note, book: Book, pages: Pagination?, edit flags: List<Flag>) -> List<Site> {
  :picture(kind) = note.topic else return []
  var slots = Map<Size, Size>()
  var is_all_found = true
  for place in note.places {
    // A place that isn't in the book has a flag of its own.
    extent = locate(place, book, pages) catch _ {
      is_all_found = false
      continue
    }

    page = extent.first_page + if place.is_verso and place.target is :leaves(..) { 1 } else { 0 }
    slots[if kind is :illustration { page } else { gap_beside(place, extent) }] =
      extent.first_leaf()
  }

  count = note.count_at_each(slots.size)
  if count is none and is_all_found and slots.size > 0 { flags.push(note.miscount(slots.size)) }
  slots.map(
    (slot, leaf) => site_for(note, kind, slot, leaf, if is_all_found { count else 1 } else { 1 })
  )
}

// Two notes about one place are about the same pictures, so the larger count stands.
fn merge(edit sites: List<Site>, take site: Site) {
  edit same = sites.first_where(other => other.kind == site.kind and other.slot == site.slot)
    else return sites.push(site)

  same.count = max(same.count, site.count)
  same.missing = max(same.missing, site.missing)
  same.phrases.extend(site.phrases)
}

// "Lacks the plates after G4" is taken for one plate, so it's flagged if there are more.
fn check_uncounted_loss(note: Note, sites: [Site]) -> Flag? {
  if not note.is_missing or note.count is not none or note.places.is_empty() { return none }
  site = try sites.first_where(site => {
    site.missing < site.count and note.topic == :picture(site.kind) and site.phrases.has(note.span)
  })

  Flag {
    span: note.span,
    message: "The notes place {site.kind.counted(site.count)} there. Say how many are missing.",
  }
}

// Asks about the first note of "Map facing B1. Lacks the plate facing B1." and of "Frontispiece
// (A1). Lacks the frontispiece." What a loss alone tells of may be that picture by another name.
fn check_other_names(notes: [Note], sites: [Site]) -> List<Flag> {
  var flags = List<Flag>()
  for lost in sites {
    if not lost.is_plate() or lost.missing == 0 or lost.phrases.size > 1 { continue }
    var spans = sites.filter(site => may_be_same(site, lost)).map(site => site.phrases[0])
    if lost.kind is :frontispiece {
      on_leaves = notes.filter(note => note.is_frontispiece and not note.is_missing)
      spans.append(on_leaves.map(note => note.span))
    }

    message = "Is this the {lost.kind.name} that's missing? Describe it the same way in both notes."
    for span in spans { flags.push(Flag { span, message }) }
  }

  flags
}

// A map or a frontispiece may be called a plate.
fn may_be_same(site: Site, lost: Site) -> Bool {
  is_beside = site.is_plate() and site.slot == lost.slot and site.missing < site.count
  is_beside and (site.kind is :plate) != (lost.kind is :plate)
}

// Checks the notes that count pictures of this kind without placing them, and returns how many are
// left with no place.
fn check_total(kind: Picture, notes: [Note], sites: [Site], edit flags: List<Flag>) -> Int {
  // In "4 plates, including a map", the map is one of the plates.
  included = notes.filter(note => note.is_included and kind is :plate).map(note => note.topic)
  counted =
    sites.filter(site => site.kind == kind or site.is_plate() and included.has(:picture(site.kind)))
  totals = notes.filter(note => note.topic == :picture(kind) and note.places.is_empty())
  missing = counted.sum(site => site.missing)
  for note in totals {
    if note.is_missing and note.count != missing {
      flags.push(Flag {
        span: note.span,
        message: "Say where each missing {kind.name} belongs, as in \"lacks the {kind.name} {kind.example}\".",
      })
    }
  }

  total = totals.first_where(
    note => not note.is_missing and not note.is_included and note.count is not none
  ) else {
    // "A map" is one, unless a number or a place says more.
    is_single = totals.any(note => note.is_single and not note.is_included)
    return if is_single and counted.is_empty() { 1 } else { 0 }
  }

  stated = total.count else return 0
  placed = counted.sum(site => site.count)

  // A description needn't place its pictures, but if it places some, it has to place them all.
  places_some = counted.any(site => site.count > site.missing and site.kind is not :frontispiece)
  if placed > stated or placed < stated and places_some {
    flags.push(Flag {
      span: total.span,
      message: "This counts {kind.counted(stated)}, but the notes place {placed}.",
    })
  }

  max(stated - placed, 0)
}

// Flags each illustration that's described on a leaf which this copy lacks.
pub fn Pictures.check_leaves(self, book: Book, is_missing: [Bool]) -> List<Flag> {
  lost = @sites.filter(site => not site.is_plate() and site.missing == 0 and is_missing[site.leaf])
  lost.map(site => Flag {
    span: site.phrases[0],
    message: "This illustration is on {book.leaves[site.leaf].name}, which is missing.",
  })
}
