# Notes

## Rules that must always hold
A wording that breaks one of these is a fault, and README.md's limits list the known ones.

1. Every leaf accounts for exactly two pages, numbered or not, and stated leaves and pages that together don't come to that are flagged.
2. A letter range skips the letters that my alphabet omits, and no others.
3. A note about a leaf that the formula doesn't contain, or a leaf number that the book doesn't have, is always flagged.
4. The checklist has every leaf once, in the book's order, and never has me tick off a leaf that I said is missing.
5. A leaf or a plate that I say isn't present, or that a word of loss may cover, is marked as missing or flagged, and never just given a box.
6. What I typed is never lost without my being asked.
7. No count of plates or of stated pages is cut short without a flag, so the checklist lists at least as many plates as I count.
8. A leaf's number stands for both sides of one leaf, never for parts of two.
9. A statement whose runs add up to the book is never split in two.
10. A leaf that I call a facsimile, or that the word may cover, is shown as one and counted once, or else is flagged. No leaf is shown as one unless I say so, and being one changes no leaf's place or pages.
11. A change that's written on a second series' own leaf never falls on the first series.

## Other rules
These are the ones that neither SPEC.md nor README.md gives.

### The formula
- A description has one formula, which goes on to another line only after a comma. It's the one after "Collation:", or else the first with a range or a raised number, or else one that's a sentence by itself. A range or a raised number anywhere else is flagged.
- A leaf that's canceled by `G4(-G4)` has no pages, and a note about it is flagged. With words straight after it, as in `G4(-G4 blank)`, it isn't canceled, and I'm asked whether it's missing. Any other plus or minus that changes nothing, as in `G4(-4)` or `G4(+1)`, is flagged.
- A last term is a group if it ends the sentence or only the pages follow it, whatever the commas. After a comma, with something said about it ("A-F8 G4, H2 torn"), it's a leaf.
- Whatever is written as a group and can't be unfolded, such as `(*)4`, `α4` or a letter with no size, is flagged where it stands and adds no leaves. The groups on each side of it are still unfolded.
- Aa, AA and 2A are the same signature, and are shown as 2A. Small letters are a series of their own.
- A repeated signature, an omitted letter that's named outright and an odd number of leaves above 1 are each flagged, but still unfolded. A note about a repeated signature is about its first group, even in the later one's parentheses. So I write the later one as ²A.
- A term's parentheses may be several pairs, and may begin on the next line. In them, ¹A8 is the first A8.

### Stated pages and leaves
- The stated pages describe the complete book, so a missing leaf keeps its two pages. Plates take none of them, and an inserted leaf takes two.
- In the stated pages, `96` is pages 1 to 96, `[8]`, `(8)` and `[8 ads]` are each a count of unnumbered pages, and `[1-2]` is pages whose numbers aren't printed. A year in parentheses, a count of plates, and a remark such as `104 (2 torn)` aren't pages. `1,104` is two runs, so I write 1104.
- A run of pages may be added by a comma, "+" or "plus", so "pp. 104 plus 16 pp. catalog" is 120. A count in brackets may be added by "and" too. One that a statement stops short of, as the [3] of `pp. 96, [blank], [3]`, is flagged.
- Pages are still a statement if they go on to pictures or a loss, as in "96 pp. and 3 plates" or "pp. 96 lacking G4". They're a note if something is said of both, as in "2 pp. and 3 plates foxed".
- Either end of a range of pages may be in brackets, as a page whose number isn't printed: `[1]-104` is shown as [1], 2, 3 and so on. A far end with fewer digits borrows the near end's leading ones, so 93-6 is 93-96.
- `16 ads` after other runs is pages 1 to 16, as `16 (ads)` is, even after `104 pp.,`. So is `16 adverts` or `16 advertisements`.
- A label such as "ff." or "pp." before a run holds until the next label. One after a run covers that run, and earlier ones that have none. A last run with no label, as in "pp. 100, [1 leaf], [2]", goes by the last label that came before a run, or else by the run before it. "Pagination:" isn't a label, so "Pagination: [4], 48 leaves" is all leaves.
- "52 leaves" numbers them 1 to 52. "[1 leaf]" and "[1 blank leaf]" are runs, but "[1] leaf of errata" is a note.
- "ff. 52" and "52 ff." are lone counts, as "52 leaves" is. If there's one at each end of a statement and either could be parted, it's parted where the totals agree, so the total of "ff. 51, [1 leaf], 52 leaves" is the 52.
- An odd number of pages before a run of leaves is flagged. The side that's left over shows `?`, and the run starts on the next leaf.
- "51 leaves (of 52)" and "52 leaves, one missing" are read as "51 (of 52) leaves" is. After a statement or the formula, "lacking the last" is asked about until I name that leaf there. "Ex" may stand for "of" in a share of leaves, pages or plates.
- A statement of pages or leaves stands by itself or after a format ("8vo 96 pp."). One in another sentence or in parentheses is a second one. So "pp. 90." after the pages is flagged, but "publisher's catalog, 16 pp." isn't.
- A count of leaves is a note if its sentence has already named a leaf, a loss or an insertion, or if it's like "Errata, 1 leaf", "Stained: 2 leaves", "2 leaves (A1, G4)" or "2 leaves with tears". "ff. 3-6" or "ff. 3, 5" by itself is a note if two of these hold: it's a range that starts after 1, leaves are already stated, and something is said of it. Once pages are stated, "pp. 3-6" is a note too, and so is "pp. 3, 5" if its sentence goes on. "ff. 3, 5 in facsimile" and "pp. 3, 5 in facsimile" are always notes.

### Notes and their places
- A range in a note is joined by a dash, "to" or "through", and its far end may be a bare number. A long or spaced dash parts two notes where each leaf has words of its own ("Lacks A1 - B2 torn").
- A line break ends a note, unless the sentence plainly goes on: after a comma, a hyphen, a count, or a word such as "the", "facing", "including", "plus" or "pp.", before one such as "and", "after" or "plus", before "(of", "[+" or the "pp." of a count, within a count of pictures, or within or just before "in facsimile".
- "Fo.", "folios" and "leaves" lead to a leaf's number, as "f." does, and "f. 12a" and "f. 12b" are its front and back. "Folio" and "fol." are the format before a size. They are before a count or a bare year too, unless a word such as "to" or "lacks" leads to them.
- A leaf's number and a signature in parentheses, as in "B8 (f. 12)", have to agree. "Lacks 2 ff." is asked about, and I write "2 leaves".
- If the whole statement is one run of unnumbered leaves, f. 12 is its twelfth.
- Any word that's shaped like a leaf is taken for one, so "A4 paper" is checked too. The exceptions are a size such as 20x13 cm, and a word after Wing, ESTC, STC, ISTC, Goff, Adams, VD16, shelfmark or ref. With a colon between them, that word is a citation only if its note ends there, or a closing parenthesis or another citation follows.
- After a signature, a leaf's number is in digits, as in G4, G₄ or G[4], or is a small roman number of two letters or more, as in Biii, Biij, Civ, Aaii or *iij. So "Fix" and "Eli" are leaves, but "Six" is a count, except at the end of a note such as "Tear to Six". A list or a range of such leaves may go on with bare roman numbers ("Bii-v"). Bi and Bv aren't leaves, and nor is "H 4" by itself.
- "Signature H" means "sig. H". In a list of gatherings, P is a letter unless a page's number follows it.

### Losses
- A count of missing leaves or plates has to agree with those that are named. Losing just one page of a leaf, as in "Lacks p. 24", is flagged, and so is "complete" when anything is missing.
- A loss that's left open ("Lacks G2 to end", "Lacks B2 and its conjugate") or has an exception ("Lacks gathering C except C1") is flagged, and I'm asked to name just its leaves.
- A word of loss reaches past a semicolon or a line break only to a leaf of which nothing else is said ("Lacks A1; G4"), or back to what it stands for ("G4 is blank; it was cut out"). But it reaches the rest of a name that goes on in small letters, and the lines under a heading such as "Lacks:", numbered or not, as far as a blank one. It also reaches past the full stop of "fol.", "ff.", "i.e.", "St.", an initial and the like. After any other word that may be shortened ("Lacks ded. A2."), it reaches only a leaf of which nothing else is said.
- A bare number or letter after a semicolon, a line break or "plus" is a place of the same kind as the one before it, unless it reads as a count, a year or an initial. So the 41-42 of "Lacks pp. 19-20; 41-42" is pages, and I'm asked about them.
- A list of lost plates or inserted leaves may go on to lost leaves. I'm asked about the rest of it from a gathering, from pages that are whole leaves, or from what follows its "and", as in "Lacks the plates facing B2 and C3, and G4". I'm not if its count agrees with all of its places.
- Leaves that have only a name, such as the title, a portrait, "the last gathering" or "Gv", are asked about too. A leaf isn't asked about if another note says that it's missing.
- A loss that gives a choice ("Lacks A1, A2 or A3") marks none of the choices, and I'm asked which. What's joined to them by "and" is still marked. "Without A1 or G4" is no choice, and loses both.
- "G4 isn't present" and "No frontispiece is present" mark a loss, as "Neither A1 nor A2 is present" does. I'm asked, and nothing is marked, where the wording is less plain: "is here", "is included" or "is bound in", "neither of A1 and A2", "A1 is not present, nor is A2", "B2 is present, but A1 is not", "A1 is present but not G4" or "With A1 but not G4". "Not usually present" and the like lose nothing, and "Lacks A1, but not G4" loses only A1.
- A leaf or a plate that's marked as missing keeps its mark if a note calls it present or not missing, and that note is flagged. It isn't if it's about a stub or another copy. "Neither A1 nor A2 is missing" says that both are there.
- A loss that's said of "copies" ("Some copies lack G4") is asked about, and not marked. "With the blank A1, often missing" loses nothing, and nor does "usually", but I'm asked after any other such word. "No frontispiece" adds no row.
- Another leaf in parentheses after one that may be lost, as in "Lacks A1 (G4)", is asked about.

### Pictures and inserted leaves
- Two notes about the same place are about the same plates or inserted leaves. For two in one place, write "2 plates after G4".
- Where one place has several plates, a loss has to say how many. Where it has several inserted leaves, a loss has to count them all or name each, as G4+2.
- A picture that may be a missing one by another name is asked about, as in "Map facing B1. Lacks the plate facing B1." or "Frontispiece (A1). Lacks the frontispiece." So is a portrait frontispiece that's also called just a portrait. If they're two, place the missing one in a note of its own as well.
- "Between pp. 10-11" is the gap between those two. "Plates facing B1-3" is flagged, since it doesn't say how many face each leaf.
- A note such as "Errata leaf inserted at end" is flagged if no other places that leaf. An inserted leaf takes the next page's or leaf's number. It's named for the leaf before it, as B3+1 is, or A0+1 at the very front. A slip, a letter, a ticket or a stain isn't a leaf.
- A portrait, a table, a plan or a chart follows the rules for maps, as a kind of its own, where it's called folding or placed by "facing", "opposite" or "to face". Anywhere else it's taken for part of a leaf, so say "folding" or "facing" in each note about it. One that's the subject of another picture, as in "frontispiece portrait" or "2 plates of plans", adds no row.
- Each kind of picture is counted separately, by the largest count that gives no place and isn't a loss. A smaller one is flagged, unless it follows "including" or tells of their condition ("3 plates foxed", "Tear to 2 plates"). Being colored or present isn't a condition. With no number, "a map" is one. They needn't be placed, but if some are, all must be. A frontispiece is one of the plates only after "including". Whatever follows "not including" or "excluding" is counted apart.
- A count of plates or maps is in digits, or is a word up to twenty. One such as "forty-two", "XII", "xii", "(12)" or "1,200" is flagged, and so is one that's parted from its noun, as in "12 large, folding plates", "3 other plates" or "Plates: 12". If it tells of their condition, as "3 other plates foxed" does, a parted one is counted instead. "2 frontispieces" is flagged, and I place each by itself. A count that's written in parts, as in "20 engraved and 2 woodcut plates", "12 (3 folding) plates" or "two hundred plates", is flagged, and I write the whole. It isn't if the parts only tell of an earlier count, as in "12 plates, including 3 folding and 2 colored plates".
- Before pictures, "ff.", "fols.", "folios" and "ll." are read as "leaves", so "12 ff. of maps" is 12 maps, and so is "12 leaves (maps)". A capital begins a new sentence, as in "52 ff. Plates foxed." A count such as "[4 pp. of plates]" or "4 sheets of plates" is flagged, since it doesn't say how many plates there are.
- A number that names a page or a leaf counts nothing. A bare one before a word such as "touching" or "damaging" is a leaf or a page, as in "B3 and 5 damaging plates". One that may have been meant as a count, as in "B2, 3 large, folding plates", is flagged. "16 pp. 3 plates" is two counts, and names no page.
- Maps that follow "including" get no row of their own, if there are at least as many plates, or pictures of another kind that are bound in, to hold them.
- "11 (of 12) plates" is 12 with one missing, but "2 of the 12 plates foxed" loses none. "2 plates of 12" is a share too, unless the total is 1450 or more, and so may be a year. A plate's number, as in "lacks plate 7", doesn't say where it belongs.
- An illustration that's placed on a missing leaf is flagged. A range places it on the first.

### Facsimiles
- A verb such as "supplied", "replaced" or "restored" may come before "in facsimile". I'm asked about the leaf after one that isn't known or may be of only a part ("B2 repaired in facsimile", "B2 torn and restored in facsimile").
- "Tear to B2, C3 in facsimile" is of C3 alone. Where a list may be two notes, as in "With the blank A1, G4 in facsimile" or "A1 and G4 (in facsimile)", its last leaf is shown and I'm asked about the others.
- A count of leaves in facsimile has to agree with those named. "Supplied in facsimile" by itself is flagged, unless it follows a note about a plate or about less than a leaf.
- An inserted leaf that's in facsimile is drawn as "facsimile", and not as "inserted".

### The checklist and the editor
- A note is quoted with both of a pair of parentheses, or neither. One that I typed without its partner is left out.
- Saving asks first if something else has changed the file. A save that's called off leaves the text unsaved, as one that fails does, even if I undo my changes. Printing replaces the last checklist without asking, even if another folder's description of the same name printed it.
- A link in the working folder to a file outside it is refused, so I name that file by its own path.
- Esc has to close a dialog before Ctrl-C or Ctrl-Q works.
- The file that keeps unsaved text after a signal is NAME.unsaved-N.txt, in the working folder.
