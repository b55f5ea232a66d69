// Plates, which are bound between leaves, and illustrations, which are printed on them.
import ./book { Book }
import ./flag { Flag, Span, is_flagged }
import ./locate { gap_beside, locate }
import ./notes { Note }
import ./pagination { Pagination }
import ./wording { Picture }

// The pictures of one kind in one place. For plates, `slot` is how many leaves come before them,
// and for illustrations it's the position of their page. `leaf` is the one that the note names.
pub data Site {
  kind: Picture,
  slot: Size,
  leaf: Size,
  count: Int,
  missing: Int,
  phrases: List<Span>,
}

pub data Pictures {
  // In the order of their slots.
  sites: List<Site>,
  // Pictures that the description counts without saying where they are.
  unplaced: List<(Picture, Int)>,
}

pub fn Site.is_plate(self) -> Bool { @kind is not :illustration }

pub fn Pictures.plates(self) -> List<Site> { @sites.filter(site => site.is_plate()) }

// This counts maps, tables and the like too, whether they're placed or not.
pub fn Pictures.plate_count(self) -> Int {
  loose = @unplaced.filter(((kind, _)) => kind is not :illustration)
  @plates().sum(site => site.count) + loose.sum(((_, count)) => count)
}

// Whether each plate is in a gap of the book, and each picture that's missing was said to be.
pub spec fn are_sound(sites: [Site], notes: [Note], book: Book) -> Bool {
  every site in sites {
    (site.kind is :illustration or site.slot <= book.leaves.size)
      and (site.missing <= 0
        or notes.any(note => note.is_missing and note.topic == :picture(site.kind)))
  }
}

spec fn has_missing(sites: [Site], kind: Picture, slot: Int, count: Int) -> Bool {
  any site in sites {
    site.kind == kind and site.slot == slot and site.missing >= count
  }
}

// Whether the plates that a note says are missing are marked so, at each of its places that's in
// the book. With one place, its count is all for that place.
pub spec fn is_loss_marked(note: Note, sites: [Site], book: Book, pages: Pagination?) -> Bool {
  :picture(kind) = note.topic else return true
  count = if note.places.size == 1 { max(note.count else 1, 1) } else { 1 }
  not note.is_missing or kind is :illustration or every place in note.places {
    if locate(place, book, pages) returns extent {
      has_missing(sites, kind, gap_beside(place, extent), count)
    }
  }
}

spec fn has_count(sites: [Site], kind: Picture, slot: Int, count: Int) -> Bool {
  any site in sites {
    site.kind == kind and site.slot == slot and site.count >= count
  }
}

// Whether a note's plates are at each of its places that's in the book, missing or not. With one
// place, its whole count is there.
pub spec fn is_placed(note: Note, sites: [Site], book: Book, pages: Pagination?) -> Bool {
  :picture(kind) = note.topic else return true
  count = if note.places.size == 1 { max(note.count else 1, 1) } else { 1 }
  kind is :illustration or every place in note.places {
    if locate(place, book, pages) returns extent {
      has_count(sites, kind, gap_beside(place, extent), count)
    }
  }
}

// A loss with no place is flagged, unless it counts just what other notes mark as missing of its
// kind. The frontispiece needs no place.
pub spec fn is_unplaced_loss_checked(
  note: Note,
  notes: [Note],
  sites: [Site],
  book: Book,
  flags: [Flag],
) -> Bool {
  :picture(kind) = note.topic else return true
  if not note.is_missing or not note.places.is_empty() { return true }
  if kind is :frontispiece {
    book.leaves.is_empty() or any site in sites { site.kind == kind and site.missing >= 1 }
  } else {
    is_flagged(note.span, flags)
      or note.count is some(count) and count == missing_of(kind, notes, sites)
  }
}

spec fn missing_of(kind: Picture, notes: [Note], sites: [Site]) -> Int {
  sites.filter(site => counts_as(site, kind, notes)).sum(site => site.missing)
}

// Other pictures that are bound in count as plates once their kind has followed "including".
spec fn counts_as(site: Site, kind: Picture, notes: [Note]) -> Bool {
  is_included = notes.any(note => note.is_included and note.topic == :picture(site.kind))
  site.kind == kind or kind is :plate and site.kind is not :illustration and is_included
}

// Whether the sites and `left` more come to this count. Pictures of another kind that follow
// "including" may be within the plates' row.
spec fn is_enough(count: Int, kind: Picture, notes: [Note], sites: [Site], left: Int) -> Bool {
  count <= left + sites.filter(site => counts_as(site, kind, notes)).sum(site => site.count)
    or kind is not :plate and notes.any(note => note.is_included and note.topic == :picture(kind))
}

// Whether there are rows for as many pictures as a note counts without placing them.
pub spec fn is_count_listed(note: Note, notes: [Note], found: Pictures) -> Bool {
  :picture(kind) = note.topic else return true
  count = note.count else return true
  if note.is_missing or not note.places.is_empty() or kind is :frontispiece { return true }
  is_enough(count, kind, notes, found.sites, 0) or any (other, left) in found.unplaced {
    other == kind and is_enough(count, kind, notes, found.sites, left)
  }
}

pub fn find(notes: [Note], book: Book, pages: Pagination?) -> (Pictures, List<Flag>) {
  claim are_sound(result.0.sites, notes, book)
  claim every note in notes { is_loss_marked(note, result.0.sites, book, pages) }
  claim every note in notes { is_placed(note, result.0.sites, book, pages) }
  claim every note in notes {
    is_unplaced_loss_checked(note, notes, result.0.sites, book, result.1)
  }

  claim every note in notes { is_count_listed(note, notes, result.0) }

  var (sites, flags) = placed_sites(notes, book, pages)
  if book.leaves.size > 0 { add_frontispiece(edit sites, notes) }
  flags.append(notes.filter_map(note => check_uncounted_loss(note, sites)))
  flags.append(notes.filter_map(note => check_presence(note, sites)))
  flags.append(check_other_names(notes, sites))

  var unplaced = List<(Picture, Int)>()
  for kind in Picture.all {
    if kind is :frontispiece { continue }
    left = check_total(kind, notes, sites, edit flags)
    if left > 0 { unplaced.push((kind, left)) }
  }

  flags = check_unplaced_losses(notes, sites) + flags
  prove every note in notes { is_loss_marked(note, sites, book, pages) }
  prove every note in notes { is_placed(note, sites, book, pages) }
  sites.sort_by(site => site.slot)
  (Pictures { sites, unplaced }, flags)
}

fn placed_sites(notes: [Note], book: Book, pages: Pagination?) -> (List<Site>, List<Flag>) {
  claim are_sound(result.0, notes, book)
  claim every note in notes { is_loss_marked(note, result.0, book, pages) }
  claim every note in notes { is_placed(note, result.0, book, pages) }

  var sites = List<Site>(), flags = List<Flag>()
  for at, note in notes {
    invariant every done in notes[..at] { is_loss_marked(done, sites, book, pages) }
    invariant every done in notes[..at] { is_placed(done, sites, book, pages) }

    merge_all(edit sites, sites_in(note, book, pages, edit flags))
  }

  (sites, flags)
}

// A frontispiece is at the front, unless some note has said where else it is.
fn add_frontispiece(edit sites: List<Site>, notes: [Note]) {
  claim keeps_counts(sites, old sites)
  claim every site in old sites { has_missing(sites, site.kind, site.slot, site.missing) }
  claim every site in sites {
    has_missing(old sites, site.kind, site.slot, site.missing)
      or site.kind is :frontispiece
        and (site.slot == 0
          or (old sites).any(other => other.kind is :frontispiece and other.slot == site.slot))
        and (site.missing <= 0
          or notes.any(note => note.is_missing and note.topic == :picture(:frontispiece)))
  }

  claim every note in notes {
    if note.is_missing and note.topic == :picture(:frontispiece) and note.places.is_empty() {
      any site in sites { site.kind is :frontispiece and site.missing >= 1 }
    }
  }

  slot = sites.first_where(site => site.kind is :frontispiece)?.slot else 0
  unplaced = notes.filter(note => note.topic == :picture(:frontispiece) and note.places.is_empty())
  merge_all(edit sites, unplaced.map(note => site_for(note, :frontispiece, slot, 0, 1)))
}

fn site_for(note: Note, kind: Picture, slot: Size, leaf: Size, count: Int) -> Site {
  Site {
    kind,
    slot,
    leaf,
    count,
    missing: if note.is_missing { count } else { 0 },
    phrases: [note.span],
  }
}

fn sites_in(note: Note, book: Book, pages: Pagination?, edit flags: List<Flag>) -> List<Site> {
  claim are_sound(result, [note], book)
  claim is_loss_marked(note, result, book, pages) and is_placed(note, result, book, pages)

  :picture(kind) = note.topic else return []
  var slots = Map<Size, Size>()
  var is_all_found = true
  for at, place in note.places {
    invariant slots.size <= at and (is_all_found or slots.size < at)
    invariant kind is :illustration or every slot, _ in slots { slot <= book.leaves.size }
    invariant kind is :illustration or every done in note.places[..at] {
      if locate(done, book, pages) returns found { slots.has(gap_beside(done, found)) }
    }

    // A place that isn't in the book has a flag of its own.
    extent = locate(place, book, pages) catch _ {
      is_all_found = false
      continue
    }

    is_leaf = place.target is :leaves(..) or place.unit() == :leaf
    page = extent.first_page + if place.is_verso and is_leaf { 1 } else { 0 }
    slots[if kind is :illustration { page } else { gap_beside(place, extent) }] =
      extent.first_leaf()
  }

  count = note.count_at_each(slots.size)
  if count is none and is_all_found and slots.size > 0 { flags.push(note.miscount(slots.size)) }
  slots.map(
    (slot, leaf) => site_for(note, kind, slot, leaf, if is_all_found { count else 1 } else { 1 })
  )
}

// Whether merging lost no missing mark, and made none up.
spec fn is_merged(sites: [Site], earlier: [Site], added: [Site]) -> Bool {
  (every site in earlier { has_missing(sites, site.kind, site.slot, site.missing) })
    and (every site in added { has_missing(sites, site.kind, site.slot, site.missing) })
    and every site in sites {
      has_missing(earlier, site.kind, site.slot, site.missing)
        or has_missing(added, site.kind, site.slot, site.missing)
    }
}

spec fn keeps_counts(sites: [Site], merged: [Site]) -> Bool {
  every site in merged { has_count(sites, site.kind, site.slot, site.count) }
}

fn merge_all(edit sites: List<Site>, added: [Site]) {
  claim is_merged(sites, old sites, added)
  claim keeps_counts(sites, old sites) and keeps_counts(sites, added)

  for site in added { merge(edit sites, site) }
}

// Two notes about one place are about the same pictures, so the larger count stands.
fn merge(edit sites: List<Site>, take site: Site) {
  claim is_merged(sites, old sites, [site])
  claim keeps_counts(sites, old sites) and keeps_counts(sites, [site])

  edit same = sites.first_where(other => other.kind == site.kind and other.slot == site.slot)
    else return sites.push(site)

  same.count = max(same.count, site.count)
  same.missing = max(same.missing, site.missing)
  same.phrases.extend(site.phrases)
}

// "Lacks the plates after G4" is taken for one plate, so it's flagged if there are more.
fn check_uncounted_loss(note: Note, sites: [Site]) -> Flag? {
  if not note.is_missing or note.count is not none or note.places.is_empty() { return none }
  site = try sites.first_where(site => {
    site.missing < site.count and note.topic == :picture(site.kind) and site.phrases.has(note.span)
  })

  Flag {
    span: note.span,
    message: "The notes place {site.kind.counted(site.count)} there. Say how many are missing.",
  }
}

fn check_presence(note: Note, sites: [Site]) -> Flag? {
  if not note.is_present { return none }
  site = try sites.first_where(site => {
    is_lost = site.missing + (note.count_at_each(note.places.size) else 1) > site.count
    is_lost
      and site.missing > 0
      and note.topic == :picture(site.kind)
      and site.phrases.has(note.span)
  })

  Flag {
    span: note.span,
    message: "This says that the {site.kind.name} is there, but another note says it's missing.",
  }
}

// Asks about the first note of "Map facing B1. Lacks the plate facing B1." and of "Frontispiece
// (A1). Lacks the frontispiece." What a loss alone tells of may be that picture by another name.
fn check_other_names(notes: [Note], sites: [Site]) -> List<Flag> {
  var flags = List<Flag>()
  has_portrait_front = notes.any(note => note.is_portrait)
  for lost in sites {
    if not lost.is_plate() or lost.missing == 0 or lost.phrases.size > 1 { continue }
    var spans =
      sites.filter(site => may_be_same(site, lost, has_portrait_front)).map(site => site.phrases[0])
    if lost.kind is :frontispiece {
      on_leaves = notes.filter(note => note.is_frontispiece and not note.is_missing)
      spans.append(on_leaves.map(note => note.span))
    }

    message = "Is this the {lost.kind.name} that's missing? Describe it the same way in both notes."
    for span in spans { flags.push(Flag { span, message }) }
  }

  flags
}

// Any of them may be called a plate, and a portrait frontispiece may be called a portrait.
fn may_be_same(site: Site, lost: Site, has_portrait_front: Bool) -> Bool {
  is_beside = site.is_plate() and site.slot == lost.slot and site.missing < site.count
  is_portrait = has_portrait_front
    and (site.kind, lost.kind) is (:portrait, :frontispiece) | (:frontispiece, :portrait)
  is_beside and ((site.kind is :plate) != (lost.kind is :plate) or is_portrait)
}

// In "4 plates, including a map", the map is one of the plates.
fn counted_as(kind: Picture, notes: [Note], sites: [Site]) -> List<Site> {
  claim result == sites.filter(site => counts_as(site, kind, notes))

  included = notes.filter(note => note.is_included and kind is :plate).map(note => note.topic)
  sites.filter(site => site.kind == kind or site.is_plate() and included.has(:picture(site.kind)))
}

fn check_unplaced_losses(notes: [Note], sites: [Site]) -> List<Flag> {
  claim every note in notes {
    if note.is_missing
        and note.places.is_empty()
        and note.topic is :picture(kind)
        and kind is not :frontispiece {
      is_flagged(note.span, result)
        or note.count is some(count) and count == missing_of(kind, notes, sites)
    }
  }

  notes.filter_map(note => check_unplaced_loss(note, notes, sites))
}

fn check_unplaced_loss(note: Note, notes: [Note], sites: [Site]) -> Flag? {
  :picture(kind) = note.topic else return none
  if not note.is_missing or not note.places.is_empty() or kind is :frontispiece { return none }
  if note.count == counted_as(kind, notes, sites).sum(site => site.missing) { return none }
  Flag {
    span: note.span,
    message: "Say where each missing {kind.name} belongs, as in \"lacks the {kind.name} {kind.example}\".",
  }
}

// Checks the notes that count pictures of this kind without placing them, and returns how many are
// left with no place. The largest count stands.
fn check_total(kind: Picture, notes: [Note], sites: [Site], edit flags: List<Flag>) -> Int {
  claim result >= 0
  claim every note in notes {
    if note.topic == :picture(kind)
        and not note.is_missing
        and note.places.is_empty()
        and note.count is some(count) {
      is_enough(count, kind, notes, sites, result)
    }
  }

  counted = counted_as(kind, notes, sites)
  totals = notes.filter(note => note.topic == :picture(kind) and note.places.is_empty())
  counts = totals.filter(note => not note.is_missing and note.count is not none)
  total = counts.min_by(note => (-(note.count else 0), note.is_included)) else {
    // "A map" is one, unless a number or a place says more.
    is_single = totals.any(note => note.is_single and not note.is_included)
    return if is_single and counted.is_empty() { 1 } else { 0 }
  }

  stated = total.count else return 0
  flags.append(counts.filter_map(note => check_smaller_count(note, kind, stated)))
  placed = counted.sum(site => site.count)
  if total.is_included and (stated <= placed or fits_in_others(kind, stated, notes, sites)) {
    return 0
  }

  // A description needn't place its pictures, but if it places some, it has to place them all.
  places_some = counted.any(site => site.count > site.missing and site.kind is not :frontispiece)
  if placed > stated or placed < stated and places_some {
    flags.push(Flag {
      span: total.span,
      message: "This counts {kind.counted(stated)}, but the notes place {placed}.",
    })
  }

  max(stated - placed, 0)
}

fn check_smaller_count(note: Note, kind: Picture, largest: Int) -> Flag? {
  count = try note.count
  if count >= largest or note.is_included or note.tells_of_condition { return none }
  Flag {
    span: note.span,
    message: "This counts {kind.counted(count)}, but another note counts {largest}.",
  }
}

// Whether that many can be part of another kind's row, as in "12 plates, including 3 maps". Plates
// always have their own.
fn fits_in_others(kind: Picture, count: Int, notes: [Note], sites: [Site]) -> Bool {
  is_counted = notes.any(note => {
    note.topic is :picture(other)
      and other != kind
      and other is not :illustration | :frontispiece
      and not note.is_included
      and count <= (note.count else 0)
  })

  placed = sites.filter(site => site.is_plate() and site.kind != kind).sum(site => site.count)
  kind is not :plate and (is_counted or count <= placed)
}

// Flags each illustration that's described on a leaf which this copy lacks.
pub fn Pictures.check_leaves(self, book: Book, is_missing: [Bool]) -> List<Flag> {
  lost = @sites.filter(site => not site.is_plate() and site.missing == 0 and is_missing[site.leaf])
  lost.map(site => Flag {
    span: site.phrases[0],
    message: "This illustration is on {book.leaves[site.leaf].name}, which is missing.",
  })
}
