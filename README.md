# makeup

makeup is a terminal editor for booksellers who describe old books. Such a book is sewn from folded groups of leaves, and a dealer gives them in a short formula. `A-F8 G4` means six groups of eight leaves, lettered A to F, and then a group G of four. G4 is also the name of that group's fourth leaf.

You type the formula within your description, along with the book's pages and your notes on what's missing, damaged or illustrated. makeup unfolds the book as you type, and flags whatever disagrees. It also prints a leaf-by-leaf checklist for packing and inspection.

## Try it
The file examples/bees.txt holds this description, which has one mistake:

    A Treatise on Bees. London, 1742. Octavo, contemporary sprinkled calf.

    Collation: A-F8 G4. Pp. [8], 94, [2]. Frontispiece and 2 plates, facing B3 and p. 40; woodcut on C2.

    Lacks the final blank G4. Tear to B7, with no loss; gathering E browned; old ink stain on H2.

Build the program and print its checklist:

    stet build
    tmp/main examples/bees.txt --checklist

The book has no group H, so the stain on H2 is flagged above the list. Rows are left out here where you see `...`.

    Checklist  A Treatise on Bees. London, 1742. Octavo, contemporary spri…
    Formula    A-F8 G4
    Alphabet   omits J, U, W
    Makeup     52 leaves (104 pages) in 7 groups, 3 plates. Missing: 1 leaf.

    Settle these before you rely on this list:
    !  line 5  The formula has no leaf H2, and no group H.

             Leaf          Front  Back  Notes
        [ ]  Frontispiece               Frontispiece and 2 plates
        [ ]  A1              [1]   [2]
    ...
        [ ]  B2               11    12
        [ ]  Plate                      Frontispiece and 2 plates, facing B3 and p. 40
        [ ]  B3               13    14
    ...
        [ ]  G3               93    94
    MISSING  G4              [1]   [2]  Lacks the final blank G4

    Inspected by ____________   Packed by ____________   Date __________

The command exits with 1 if anything is flagged, as it is here, and with 2 if it can't read the file.

To edit a description, or to start a new one, leave out `--checklist`:

    tmp/main examples/bees.txt

The editor lists the flags below your text. Beside it, it draws the group at the caret, and shows which leaves are folded together:

    ╭ Group B: 8 leaves ────────────────╮
    │  A  B  C  D  E  F  G              │
    │                                   │
    │ ╭──────── B1      9   10          │
    │ │ ╭────── B2     11   12          │
    │ │ │     ┄ Plate                   │
    │ │ │ ╭──── B3     13   14          │
    │ │ │ │ ╭── B4     15   16          │
    │ │ │ │ ╰── B5     17   18          │
    │ │ │ ╰──── B6     19   20          │
    │ │ ╰────── B7     21   22 noted    │
    │ ╰──────── B8     23   24          │

## How far to trust it
The program first reads your prose, and then checks what it read.

**The checking is proved.** Given what was read:
- The book has just the formula's groups, by your alphabet, and the checklist has each of its leaves once, in order.
- Stated pages that don't come to two for each leaf are flagged, and so is a leaf or a page that the book doesn't have.
- A leaf that a note calls missing has no box to tick, and one that a note calls a facsimile is shown as one or flagged.

It's also proved that the editor doesn't quit with unsaved text unless you tell it to.

**Reading the prose is only tested,** and so is the screen. A wording that's overlooked or misread can give a wrong checklist with no flag, and the [limits](#limits) list those that are known. So compare the checklist's missing leaves, facsimiles and plates with what you meant.

The last two sections say in full [what's proved](#whats-proved-in-full) and [what's only tested](#whats-only-tested-in-full).

## Keys
| Key | What it does |
|-|-|
| F1 | Help |
| F2 | Choose the alphabet |
| F3 | Go to the next flag |
| F4 | See the checklist |
| Tab, Shift-Tab | Draw the next or the previous group |
| Ctrl-P | Print the checklist to NAME.checklist.txt, in the working folder |
| Ctrl-Z, Ctrl-R | Undo, redo |
| Ctrl-S, Ctrl-Q | Save, quit |

## What to write
A description is plain text. These parts of it are understood, and are colored to show how they were read.

| Part | Examples |
|-|-|
| Formula | `A-F8 G4`, `Collation: pi2 *4 [A]⁴ B-2C^8`, `A-M8/4` for sizes by turns, `²A-D8` for a second series |
| As issued | `G4(-G4)` was cut out of every copy, `B8(±B2)` was replaced, and `B8(B3+1)` has an extra leaf. `²A8(-A8)` cancels ²A8 |
| Alphabet | `Alphabet: omits J, U, W.`, which is the default, or `Alphabet: omits none.` |
| Pages | `pp. [8], viii, 96`, `(8), 96pp.`, `pp. xii, 90, [1, blank], [1 errata]`, `Pagination: [1-2] 3-96`, `pp. 96 [i.e. 98]`, `pp. [i]-viii, [1]-96`, `pp. 88, 16 ads`, `88 pp., 16 ads`, `pp. viii, 92 [+4]`, `pp. viii, 92 plus [4]`, `viii, 96 pp. and 3 plates`, `102 (of 104) pp.`, `pp. 102 (of 104)` |
| Leaves | `ff. [4], 48`, `[4], 48 leaves`, `Foliation: xii, 40`, `pp. viii, ff. 48`, `[4] leaves, 96 pp.`, `pp. 102, [1 leaf]`, `51 (of 52) leaves`, `pp. 104 (52 leaves)`, `52 leaves, pp. [8], 96` |
| A leaf's number | `f. 12`, `fol. XII`, `folio 12`, `leaf 12`, `f. [3]`, `ff. 3-6`, `fols. 3, 5 and 9`, `f. 12v`, `f. x verso` |
| Missing | `Lacks 3 leaves (A1, B2.7)`, `Lacks title (A1) and colophon (G4)`, `G4 missing`, `Lacks pp. 93-6`, `Lacks gathering C`, `Lacks Biij`, `Lacks aiij`, `Lacks ff. 12-13`, `Neither A1 nor A2 is present` |
| Facsimiles | `G4 supplied in facsimile`, `Title (A1) and B2-3 in pen facsimile`, `Gathering G in facsimile`, `Pp. 93-6 in facsimile`, `Fol. 12 in facsimile` |
| Inserted | `Errata leaf inserted after G4`, `2 leaves inserted before B1` |
| Pictures | `Frontispiece and 2 plates, facing B1 and p. 40`, `Map between pp. 10-11`, `Portrait facing A1`, `2 folding tables`, `12 col. plates`, `12 b/w plates`, `12 plates, not including the frontispiece`, `Woodcuts on C2, C3v`, `Lacks the map facing D1`, `[12] leaves of plates`, `[12] ff. of plates`, `11 (of 12) plates`, `12 plates, one missing`, `Lacks plate 7` |
| Other notes | `Tear to B2-4`, `stain from C2 to 5`, `gathering E browned`, `signature D loose`, and anything else that names a leaf, a group or a page |

Part one note from the next with a semicolon or a full stop.

## Limits
### Misreadings that pass with no flag
Each of these gives a wrong or an unchecked answer, and there may be others like them. The colors help: a statement of pages turns cyan, and a missing leaf turns magenta.

- **A loss is overlooked** if it has no word of loss (`No G4`), or calls the leaf something that the program doesn't know (`Lacks the register`, `Lacks sheet B`, `Lacks ll. 12-13`). `11/12 plates` loses no plate. `G4(-G4, lacking in this copy)` cancels G4, so nothing is shown as missing.
- **Too much is marked as missing.** A loss of part of a leaf or a group can take all of it, as in `Lacks B8v`, `B2 (corner) missing`, `Lacks B2's corner`, `Lacks the last leaf of gathering G`, `Lacks gathering B (3-6)` and `Lacks sig. B.iii`. A lost gathering also takes a leaf that's inserted at its end, even one that you call present.
- **What's there is marked as missing** by some denials, and by some remarks on other copies: `This copy doesn't lack A1`, `It isn't missing A1`, `The Harvard copy lacks G4`, `Issued without frontispiece`, and the A1 of `Unlike A1, G4 is missing`.
- **A facsimile is overlooked** without that very word (`G4 in facs.`, `G4 fac-simile`), or a leaf that the program knows (`The register in facsimile`). Past a semicolon or a line break, the word reaches only a leaf of which nothing else is said, or that's likened to it (`A1 in facsimile; G4 ditto`). A plate in facsimile has a plain box.
- **An original leaf is shown as a facsimile** by some notes on a part of it (`G4 (lower half) in facsimile`, `G4 in facsimile, lower corner only`), on a picture beside it (`Folding map (p. 20) supplied in facsimile`), or with an exception (`Gathering G in facsimile, other than G4`, `Gathering G in facsimile (G1-2 only)`).
- **Plates are left off.** `Plate facing B1 and another facing C1`, `Map and plate facing B1` and `Plates facing pp. 10 and 11` each list one. Two notes about one gap are about one plate, even if one is a loss. A count has to lead up to the word "plates", so `12 plate leaves` and `12 leaves, plates` list none. Nor does `12 chromo. Plates`, since a capital ends the sentence unless the adjective is a common one such as col., engr., fold. or lith.
- **The wrong number of leaves is inserted.** `No errata leaf is inserted after G4`, `4 pp. of ads inserted after G4` and `Errata leaf inserted after G4 and dedication leaf after A1` each add one, and `Twenty-four leaves inserted after G4` adds 4. `After G4 an errata leaf is inserted` and `Errata leaf bound in after G4` add none. "Inserted after" and "tipped in after" add a leaf even to `G4 in facsimile tipped in after G3`. Stating the pages will catch these.
- **A note falls on the wrong leaf.**
  - 2A is another signature than A, so `2A8(-A8)` cancels the first A8. Write `2A8(-2A8)`.
  - `A1 of the second series` is the first A1. Write `²A1`.
  - A page number that the book has twice means the first, and only a loss is flagged for that. `96 [i.e. 104]` renumbers the pages, so p. 96 is no longer the last.
  - A count after a leaf is taken for a leaf, unless it counts leaves, pages or pictures. So write `G4 has 3 wormholes`, and not `G4, 3 wormholes`.
- **A leaf isn't checked** if it isn't seen as one, as in `Tear to H2rv`, `Tear to H 2` and `Tear to cii`. Write words such as cii, fix and bv in digits, as c2, f9 and b5. Only the first leaf of `Woodcuts on B2-4` is checked against the losses.
- **Pages or leaves aren't checked** within a sentence (`It has 90 pp.`, `It has 102 (of 104) pp.`, `90 pp. and an index`, `60 leaves and 3 plates`, `60 unnumbered leaves`), after a note (`Tear to B2, 60 leaves`) or as `60 ll.` A total that's half the book or less is added to the rest, so `26 leaves, 52 pp.` passes for a book of 52 leaves.
- **A line break after "leaf" or "page"** parts it from its number. So `Lower corner of leaf` with `B2 missing` on the next line loses all of B2, and `Tear to page` with `200` on the next line isn't checked.
- **The alphabet needs its colon.** `Alphabet omits J, V.` leaves the default in force.

### Other limits
- A book has at most 20,000 leaves, since it's unfolded at every key. A page's or a leaf's number goes up to 999,999, or cccxcix.
- A leaf's number such as `f. 12bis` is flagged, so name that leaf by its signature. `f3`, `ff3`, `F.3` and `fol. Xii` are signatures, `ff. 12 of plates` names a leaf, and `Folio 30 cm` and `Folio 1550` name none.
- A word such as cii or bv that stands alone under a word of loss, as in `Lacks cii`, is asked about and not marked.
- A range has a number at both ends or a signature at both. `f. 45 to G4` names only those two leaves, and is flagged if it's a loss.
- A count that stands by itself is taken for the whole book's, so write `2 leaves stained`, and not `2 leaves, stained`.
- In `[4], 47 leaves (of 48)` and `pp. viii, 94 (of 96)`, the larger number is the whole of that run, and not of the book.
- A tab within a note is printed on the checklist as �.

## The finer rules
These are the ones that you're likeliest to meet. NOTES.md has the rest.

### Bare numbers, second series and missing pages
A bare number that follows a leaf, after a comma or "and", is a leaf of the same group: `Lacks G2 and 3 as usual`. It isn't one if it counts leaves, pages or pictures (`lacks A1 and 2 engraved plates`), or is a size (`20 x 13 cm`). A number that follows a page is a page in the same way, unless it's lower and reads as a count (`facing pp. 10 and 20, 2 colored`). A number that names a page or a leaf never also counts pictures, so `Tear to B3-5 damaging plates` lists none.

In a term's parentheses, a plain signature means that term's own group, if it has one of that letter. So `²A8(A8 lacking)` loses ²A8. Anywhere else, A8 is the first.

`102 (of 104) pp.` states 104 pages, and you have to name one missing leaf for every two that it lacks. An odd shortfall is flagged.

### Small letters with roman numbers
A small letter and a roman number of two or more letters, in i, j, v and x, is a leaf. So `aiij` is a3, as `Biij` is B3. It isn't if the whole word is itself a roman number (`xii`, `cii`, `ciij`) or ends in ix (`fix`, `six`).

### Books that are counted in leaves
Runs are written as for pages. They count leaves after `ff.`, `fols.` or `Foliation:`, or before `ff.`, `leaves` or `leaf`, and each leaf takes two pages. The checklist and the drawing show its sides as 12r and 12v, [3]r and [3]v, or x r and x v.

A leaf's number works wherever G4 does, but an inserted leaf is placed by a signature. Leaf numbers and page numbers are separate, so a book with only leaves has no p. 12. `f. xv` is 15, so write `f. x verso` for that side. `ff. [1]-4` begins at f. 1, as it does for pages, so in a book of `ff. [4], 48` write `ff. [1-4]` for the unnumbered leaves.

If you state the book twice, the totals have to agree. Its numbers come from the statement after `Pagination:` or `Foliation:`, or else the first, but a lone count such as `52 leaves` gives way to any other.

`52 leaves, pp. [8], 96` states the book twice, and `2 leaves, 100 pp.` states it once. One rule tells them apart:
- It applies to a lone count of leaves (`52 leaves`, `[52] leaves`, `51 (of 52) leaves`) at the start or end of a statement whose other runs have a label of their own.
- If that count and the rest each come to more than half the book, inserted leaves included, they're two statements, just as if a semicolon parted them. So their totals have to agree, and the lone count gives way.
- Otherwise they're one statement.

A count isn't lone if its label covers another run, as in `[4], 52 leaves` or `ff. 52, [8], 96 pp.` A semicolon always parts two statements.

### Words of loss
When a sentence has a word of loss, and it isn't clear whether that covers a leaf or a plate that it names, that leaf or plate is flagged and you're asked. To answer, reword it as `Lacks G4` or `Lacks the plate facing B1`, or move what isn't lost to a sentence of its own.

The words are lack, lacks, lacked, lacking, want, wants, wanted, wanting, missing, without, minus, sans, absent, excised, removed, extracted, discarded, omitted, stolen, lost, gone, loss of, complete except, no longer present; cut, torn, ripped or taken with out or away; not or never with present, here, bound or included; and "neither ... present", as in `Neither A1 nor A2 is present` or `Neither plate is present`. "Isn't present", "not now present", "none ... present" and "no plates present" count too, and so does "but not" after what is there, as in `A1 is present but not G4`.

It's clear if the word is denied (`G4 not missing`, `Neither A1 nor A2 is missing`), is about something less than a leaf (`Corner of B2 missing`), or the leaf has a note of its own (`Lacks A1; B2 torn`, `Lacks A1, with a tear to B2`). A few such wordings are misread, and the [limits](#limits) list them.

### Leaves in facsimile
Say that a leaf is "in facsimile". One word may come between, as in `in pen facsimile` or `in pen-and-ink facsimile`. Its row then begins `FAC [ ]`, the drawing says "facsimile" beside it, and the makeup line ends with a count such as "In facsimile: 2 leaves." A leaf counts once, however often you name it.

Name the leaves as in any note. `G4 (in facsimile)`, `In facsimile: A1, G4`, `The following are in facsimile: A1, G4` and `2 leaves in facsimile (A1, G4)` work too. The words cover only the leaves that they're said of, so in `B2 torn, C3 in facsimile` that's just C3.

When a sentence has the word "facsimile", with or without "in", and it isn't clear whether that covers a leaf that it names, that leaf is flagged and you're asked. To answer, reword it as `G4 in facsimile`, or move the leaf to a sentence of its own.

It's clear, and an ordinary note, if the word is denied (`B2 is not in facsimile`), is about something less than a leaf (`Corner of B2 in facsimile`, `Facsimile signature on B2`), a plate or the like (`Plate facing B2 in facsimile`) or an edition (`Reprinted in facsimile in 1970`), or the leaf has a note of its own (`A1 in facsimile, G4 torn`). Here too, the [limits](#limits) list some that are misread.

So these are flagged, and the leaf isn't shown or counted as a facsimile until you reword them:
- There's no "in", as in `G4 is a facsimile` or `Facsimile of G4`.
- It has only a name, as in `Title in facsimile`. Write `Title (A1) in facsimile`.
- It isn't clear that the words cover all of it, as in `Half of B2 in facsimile`, `A1 or A2 in facsimile`, or the C3 of `B2 in facsimile, as is C3` and `B2 in facsimile, C3 ditto`.
- It may be so only in other copies, as in `Often found with G4 in facsimile`.
- Two or more words come between, as in `G4 in very good facsimile`.
- It's also said to be missing, as in `Lacks G4, supplied in facsimile`. It stays MISSING, since a missing leaf never has a box. Write just `G4 supplied in facsimile`.

## What's proved, in full
Each rule below is about the formula, the statements and the notes as they were read. None says that they were read as you meant them.

A place is a leaf, a group, a page or a leaf's number, or a range of them. A signature or a number that the book has twice is taken for the first.

**The book**
- Its groups are the formula's, in the formula's order. A range has each letter between its ends that the alphabet doesn't omit, once and in order, and no other. Each group has a size that its term gives.
- A term is one part of the formula, such as `A-F8`. One that can't be unfolded adds no groups and is flagged, and every other is unfolded whole. The exception is a book that's flagged as too large, where terms may be left out with no flag of their own.
- A group of n leaves has leaves 1 to n, apart from just those that are canceled. All the leaves are in order, inserted ones too, and none is there twice.
- No leaf is inserted unless the formula or a note asks for it there. Each place in a note about inserted leaves gets a leaf, or the note's whole count if it's the only place, or else the note is flagged.

**Pages and leaves**
- If the stated leaves and pages together don't come to two pages for each leaf of the book, they're flagged. So is any second statement whose total differs from theirs.
- A statement whose runs add up to the book is never split in two. Any other is split if a lone count, such as `52 leaves`, and the rest are each more than half the book, and otherwise it's checked whole. Finding that count and the rest's label is only tested.
- A statement such as `51 (of 52) leaves` or `102 (of 104) pp.` is flagged unless just as many leaves are marked as missing as it lacks.
- The leaves take the stated pages two at a time, in order, with none skipped or used twice. Any pages beyond those stated are shown as `?`.
- A stated leaf takes the front and the back of one leaf. If an odd number of pages comes before it, a side is left over, and that's flagged.

**Notes**
- A leaf, a group, a page, a leaf's number or an end of a range that's found in the text is flagged if the book doesn't contain it. A page's number never stands in for a leaf's, nor a leaf's for a page's.
- A leaf's number names both sides of one leaf.
- Every leaf that a note names as missing is marked so, whether it's named by itself, in a range, by its group, by its number or by a page. So is a plate, in each place that such a note gives. If the place isn't in the book, it's flagged instead.
- No other leaf is marked as missing, except the inserted one in a note such as "lacks the leaf inserted after G4". That isn't proved if the book has both such a note and a repeated signature.
- A note that says some leaves are there is flagged if any of them is marked as missing. That isn't proved of a note such as "the leaf inserted after G4 is present".
- A loss is flagged if it names a page's or a leaf's number that the book has twice. A facsimile isn't.
- A loss of leaves that gives no place is flagged, unless it counts just as many as are marked. So is a loss of plates, maps or the like, unless it counts just as many of that kind as are marked. A kind that has followed "including" counts as plates too. The frontispiece needs no place.
- If it's found to be unclear whether a word of loss covers something, that's flagged, unless it's leaves that are all marked as missing anyway.

**Facsimiles**
- A leaf is shown as a facsimile exactly if a note calls it one and it isn't marked as missing. If it's marked as missing, or the place isn't in the book, that's flagged.
- A note about a facsimile that gives no place is flagged, unless it counts just as many as are shown.
- If it's found to be unclear whether "facsimile" covers some leaves, that's flagged, unless they're all shown as facsimiles anyway.
- A row begins `FAC [ ]` exactly if its leaf is shown as a facsimile. If there are any, the makeup line ends with how many. That this line is printed and is on the screen is only tested.

**The checklist**
- Its table has one row for each leaf, in order, with that leaf's name and its two pages.
- It has a row for each place in the book that a note gives for a plate, a map or the like, missing or not. If that's the note's only place, the row has at least the note's whole count. Places between the same two leaves share a row, which may count only one plate for them all.
- It lists at least as many plates as the largest count that gives no place and isn't a loss. Two counts aren't added together. The same goes for each other kind of picture but the frontispiece and illustrations, unless that kind follows "including" somewhere.
- A leaf's row says MISSING if the leaf is marked so, and otherwise has a box. A row of plates says MISSING if they all are, and if only some are, it has a box and says how many.
- Whatever `--checklist` or Ctrl-P writes has that table, for the text in the file or in the editor. `--checklist` exits with 0 only if nothing is flagged.

**What you type**
- What's checked, saved and rescued is always the text in the editor.
- The editor quits only when that text counts as saved, or when you press `n` at its question.
- A text counts as saved only if the editor started with it, or all of it has been written to that file. After a failed save, none does until a save succeeds.
- If a signal or a lost terminal ends the session, and the program is given time to finish, unsaved text is written to a new file, or failing that to standard error.

## What's only tested, in full
- Reading the prose: finding the alphabet, the formula, the statements and the places in it, telling which runs count leaves, which statement gives the numbers and how many leaves `51 (of 52) leaves` or `102 (of 104) pp.` lacks, telling which are canceled and which series a signature is in, reading a count of pictures, deciding what each note says and which leaves it covers, and finding what a word of loss or "facsimile" covers or may cover. So is writing the alphabet that you choose with F2 into the text.
- That a sound description gets no flag, and what each flag says. The proofs say what has to be flagged, and allow more.
- That no more pictures are listed, or marked as missing, than the notes say, that a count is shared out among several places, and the rows for a frontispiece with no place and for maps and the like after "including".
- Which group gets which size in `A-M8/4`, and that a book is flagged as too large only above 20,000 leaves.
- How a leaf's name, its side or a page's number is spelled, which runs a roman or a bracketed number can be in, which gap is meant by "facing" or "between", and that "lacks the leaf inserted after G4" marks its leaf.
- That a facsimile changes no leaf's place or pages, which leaf "leaf inserted after G4, in facsimile" means, and that the makeup line says nothing of facsimiles when there are none.
- The other flags, such as counts that disagree or are written in parts, an odd shortfall of pages, a sign in the formula that changes nothing, a leaf's number that disagrees with its signature or a missing plate that's called present, and the questions about `Lacks A1 (G4)`, `Lacks A1 or A2` or a picture with two names. Illustrations are only tested too.
- Where among the leaves a plate's row is, the notes on each row, the heading with its totals of leaves, plates and what's missing, the list of flags, and lining the cells up in columns.
- The screen, the editing keys and undo, asking before someone else's change is overwritten, and that a saved file survives a failing disk or a power cut.

That the program never crashes isn't proved, nor that unsaved text would survive a crash. Its indexes and sums are checked as it runs, and tests try it on jumbled text and keys.
