# Reviews

## 2027-01-09, at 6ba5142
I ran about 750 hand-written descriptions through `--checklist`, on facsimiles, losses, plates, formulas and statements. I also tried 98,000 jumbled ones, a 1 MB text, the largest book, a file cut short and a checklist fed back in. In a terminal I tried undo, F2, printing, saving over a changed file, a link and a hangup. I found no crash, no lost text and nothing slow. Every bug below is in how the prose is read.

Each input follows `Collation: A-F8 G4. pp. [8], 96.`, unless it begins with "Collation:". **Each gave no flag and exit code 0.**

### Bugs, worst first
1. **Named facsimiles aren't disclosed.** Each leaf should be `FAC [ ]` or flagged, by rule 11.
   - `The following are in facsimile: A1, G4.` gave both a plain box, and no count. So did `With the following in facsimile: A1, G4.`
   - `B2 of part II is in facsimile.` and `Pp. 19-20 of the text in facsimile.` marked nothing, though each is of a whole leaf.
   - `A1 in facsimile, G4 ditto.`, `A1 in facsimile. So is G4.` and `A1 in pen and G4 in type facsimile.` each showed one of the two, and "In facsimile: 1 leaf."
   - `G4 supplied in`, a line break, and `Facsimile.` marked nothing. With a small f it's marked.
2. **A stated loss leaves a box on the missing leaves.** Each should be marked or flagged, by rule 5.
   - `Collation: A-F8 G4. 52 leaves, lacking the last.` gave all 52 a box. So did `52 leaves, of which two are missing.` in the same place, and `Collation: A8 (1 wanting) B-F8 G4. pp. 104.` But `12 plates, of which two are missing.` is flagged.
   - `Lacks pp. 19-20; 41-42; 93-96.` marked only B6, and gave D1, G3 and G4 a box. `Pp. 19-20; 41-42 missing.` marked nothing.
3. **One lost leaf becomes a lost gathering.** `Lacks the last leaf of gathering G.` should mark just G4, or ask. It marked G1 to G4 MISSING, with "Missing: 4 leaves." So did `Lacks G4, the last leaf of gathering G.`
4. **Plates are left off the checklist.**
   - `With 20 engraved and 2 woodcut plates.` should list 22 or be flagged, by rule 7. It listed 2. `With 6 plain and 4 colored plates.` listed 4.
   - `With 6 plain plates and 6 colored plates.` should list 12 or be flagged, as it is with 6 and 4. It listed 6.
   - `Plates facing pp. 10 and 11.` tells of two. It listed 1 plate.
5. **An original leaf is shown as a facsimile.** Rule 11 says that no other leaf is, so each should have a plain box or a question.
   - `Folding map (p. 20) supplied in facsimile.` and `Plate 3 (p. 20) in facsimile.` gave B6 `FAC [ ]`. The ticket says that a plate or a map stays an ordinary note.
   - `Gathering G in facsimile, other than G4.` and `Gathering G in facsimile (G1-2 only).` showed and counted all four leaves.
   - `G4 (lower half) in facsimile.` and `G4 in facsimile, lower corner only.` showed G4, though each is of less than a leaf.
   - `Often found with G4 in facsimile, but here original.` showed G4.
   - `Collation: A-F8 G4. pp. 48, 56. Pp. 47-50 in facsimile.` means F8 and G1, since only the second run has all those pages. It showed 26 leaves, C8 to G1.
6. **A leaf that's there is marked MISSING.** README.md says that a denial, or a loss of less than a leaf, loses nothing. NOTES.md says that other copies' losses are asked about.
   - `This copy doesn't lack A1.` and `It isn't missing A1.` marked A1. `This copy does not lack A1.` is right.
   - `The Bodleian copy lacks A1, which is present here.` and `Unlike A1, G4 is missing.` marked A1.
   - `B2 (corner) missing.` marked B2.
7. **Pages that are stated as short pass for a whole book.** `Collation: A-F8 G4. pp. 104 (of 112).` should be flagged, since the book has 104 pages and not 112, and no loss is named. The screen said "Formula, pages and notes agree." `Collation: A-F8 G4. 102 (of 104) pp.` wasn't read at all, and gave all 52 leaves a box.
8. **An illustration on a missing leaf is passed over.** `Woodcuts on B2-4. Lacks B3.` should be flagged, as NOTES.md says, and as it is with `Lacks B2.`

### Known gaps, for the owner to decide
README.md, NOTES.md or the ticket allows each of these. I tried them, and each could hurt, since none gets a flag.
- A facsimile gets a plain box after `G4 is a facsimile`, `Facsimile of G4`, `G4 replaced with a facsimile`, `G4 in fac-simile` or `The register in facsimile`. Should any other use of the word beside a leaf be asked about?
- `Frontispiece in facsimile` has a plain box, and isn't in the makeup line. Should plates in facsimile stand out too?
- A repeated page number means the first, and only a loss is flagged for it. So `Collation: A-F8 G4. pp. 88, 16 ads. Last leaf of ads (pp. 15-16) in facsimile.` shows A8, and gives the real one, G4, a plain box. That sits badly with rule 11.
- `Collation: A-F8 G4. G4 in facsimile tipped in after G3.` makes a book of 53 leaves. That sits badly with rule 12.
- Two notes about one gap are about one plate. So `Lacks the plate facing p. 10. Plate facing p. 11.` has no box for the plate that's there.
- `No G4` and `Lacks the register` leave every leaf a box. `Tear to H 2` isn't flagged, though there's no H.
- `It has 90 pp.` isn't checked, and `Collation: A-F8 G4. 26 leaves, 52 pp.` passes for 52 leaves.
- `12 plate leaves` and `12 leaves, plates` list no plates.

## 2027-01-09, at a28b16c
This one looked where the last didn't. I ran about 600 hand-written descriptions through `--checklist`, on alphabets, second series, lists of gatherings, inserted leaves, shortened words and long statements. I also broke 39 notes at each space, joined them in pairs, and timed lists of up to 1,800 places. In a terminal I tried pasting, CRLF, the editing keys with undo, F3, the drawing, tiny windows, a deleted file and failed saves. I found no crash, no lost text and nothing slow.

As above, each input follows `Collation: A-F8 G4. pp. [8], 96.`, unless it begins with "Collation:". ⏎ is a line break. **Each gave no flag and exit code 0.**

### Bugs, worst first
1. **A list of gatherings ends at P.** `Collation: A-Z8. pp. 368. Lacks gatherings O, P and Q.` should mark 24 leaves, as `N, O and Q` does. It marked O's 8, and gave P and Q boxes. `O and P` also marked only O. `Browning to gatherings B and P.` should be flagged, by rule 3, as it is with Q.
2. **A change to a second series is made in the first.** `Collation: A-F8 G4 ²A8(-A8). pp. 104, 14.` should cancel ²A8, the group that it's written on, or ask. It dropped the first A8, listed ²A8, and gave every leaf between them the wrong pages: B1 shows 15 and 16, for 17 and 18. Likewise `²A8(A3+1). pp. 104, 18.` inserted its leaf in the first A, and `²A8(A8 lacking). pp. 104, 16.` marked the first A8.
3. **A stated loss isn't marked or flagged,** against rule 5.
   - `Collation: a-z8. pp. 368. Lacks aiij.` should mark a3, as `Lacks Biij` marks B3. It marked nothing. Nor did `biij in facsimile.` in that book, or `Collation: *4 A-F8. pp. 104. Lacks *iij.`
   - `Lacks the plates facing B2 and C3, and gathering G.` gave G1 to G4 boxes, and made up a third missing plate. `Lacks the maps facing A1 and B1, and pp. 95-96.` did the same with G4.
   - `Lacks:⏎1. A1⏎2. G4` gave both a box. Without the numbers, both are asked about.
   - `Collation: A-F8 G4(-G4, lacking in this copy).` showed a whole book of 51 leaves, with nothing missing.
4. **A count of plates is dropped or cut short.** Each should be listed in full or flagged, by rule 7.
   - `With 12 col. plates.` listed none. So did `12 engr. plates`, `12 fold. maps`, `12 b/w plates` and `12 black & white plates`. But `12 black and white plates` is flagged.
   - `With two hundred plates.` listed 2.
   - `With 12 plates, not including the frontispiece.` listed the frontispiece and 11 plates. `With 12 plates, not including 3 maps.` listed no maps.
   - `Plate facing B1 and another facing C1.` and `Map and plate facing B1.` each listed one plate and nothing else.
5. **Where a line wraps changes the answer.** Each is right on one line. NOTES.md says that a note goes on where its sentence plainly does, as after a count.
   - `With 120 engraved⏎plates.` and `[12]⏎leaves of plates.` listed none, and `Folding map facing page⏎10.` listed no map.
   - `Plate facing leaf⏎B2 missing.` marked B2 MISSING, and had no row for the plate. `Lower corner of leaf⏎B2 missing.` marked B2 too, and with `in facsimile` it showed B2 as one.
   - `Tear to page⏎200.` isn't flagged, though there's no such page.
6. **Pages that don't fit the book pass,** against rule 1. After `Collation: A-F8 G4.`, which has 104 pages:
   - `pp. viii, 96 plus [4].`, `pp. viii, 96 [+4].` and `pp. viii, 96, [blank], [3].` each state more, and passed.
   - `viii, 90 pp. and 3 plates.` states 98, and passed. With `[8]` for `viii`, it's flagged.
7. **The wrong number of leaves is inserted.**
   - `Collation: A-F8 G4. No errata leaf is inserted after G4.` should add none. It added G4+1, with a box.
   - `Collation: A-F8 G4. 4 pp. of ads inserted after G4.` should add 2, since a leaf has two pages. It added 1. In its place, `Twenty-four leaves inserted after G4.` added 4, and `Errata leaf inserted after G4 and dedication leaf after A1.` added only the first.
   - `After G4 an errata leaf is inserted.` added none. NOTES.md says that one which isn't placed is flagged.
8. **What's there is marked MISSING.** Each should have a box or a question.
   - `Lacks sig. B.iii.` and `Lacks gathering B (3-6).` marked all 8 leaves of B.
   - `Collation: A-F8 G4. pp. [8], 96, [2]. Errata leaf inserted before B1, present. Lacks gathering A.` marked the errata leaf too, and counted 9.
   - `Lacks B2's corner.` marked B2. `Issued without frontispiece.` gave "Missing: 1 plate."
9. **A tab within a note is printed as �.** `Tear`, a tab and `to A2.` should be quoted with a space on A2's row. It read "Tear�to A2".

### Known gaps, for the owner to decide
README.md or NOTES.md allows each of these, or leaves it open. Each could hurt, since none gets a flag.
- `96 [i.e. 104]` renumbers the pages. So `Collation: A-F8 G4. pp. 96 [i.e. 104]. Lacks the last leaf (pp. 95-96).` marks F8, and gives G4 a box. Should a page's number be asked about in a misnumbered book?
- A plain signature always means the first series. So `Collation: A-F8 G4 ²A-B8. pp. 104, 32. Lacks A1 of the second series.` marks the first A1.
- The alphabet needs its colon. `Collation: A-Z8. Alphabet omits J, V.` is unfolded without J, U and W.
- `Lacks ll. 12-13` in a book of `ff. [4], 48`, `Lacks sheet B` and `G4 in facs.` mark nothing. `60 ll.` isn't checked against the formula, and `Errata leaf bound in after G4` adds no leaf.
