# Reviews

## 2027-01-09, at 6ba5142
I ran about 750 hand-written descriptions through `--checklist`, on facsimiles, losses, plates, formulas and statements. I also tried 98,000 jumbled ones, a 1 MB text, the largest book, a file cut short and a checklist fed back in. In a terminal I tried undo, F2, printing, saving over a changed file, a link and a hangup. I found no crash, no lost text and nothing slow. Every bug below is in how the prose is read.

Each input follows `Collation: A-F8 G4. pp. [8], 96.`, unless it begins with "Collation:". **Each gave no flag and exit code 0.**

### Bugs, worst first
1. **Named facsimiles aren't disclosed.** Each leaf should be `FAC [ ]` or flagged, by rule 11.
   - `The following are in facsimile: A1, G4.` gave both a plain box, and no count. So did `With the following in facsimile: A1, G4.`
   - `B2 of part II is in facsimile.` and `Pp. 19-20 of the text in facsimile.` marked nothing, though each is of a whole leaf.
   - `A1 in facsimile, G4 ditto.`, `A1 in facsimile. So is G4.` and `A1 in pen and G4 in type facsimile.` each showed one of the two, and "In facsimile: 1 leaf."
   - `G4 supplied in`, a line break, and `Facsimile.` marked nothing. With a small f it's marked.
2. **A stated loss leaves a box on the missing leaves.** Each should be marked or flagged, by rule 5.
   - `Collation: A-F8 G4. 52 leaves, lacking the last.` gave all 52 a box. So did `52 leaves, of which two are missing.` in the same place, and `Collation: A8 (1 wanting) B-F8 G4. pp. 104.` But `12 plates, of which two are missing.` is flagged.
   - `Lacks pp. 19-20; 41-42; 93-96.` marked only B6, and gave D1, G3 and G4 a box. `Pp. 19-20; 41-42 missing.` marked nothing.
3. **One lost leaf becomes a lost gathering.** `Lacks the last leaf of gathering G.` should mark just G4, or ask. It marked G1 to G4 MISSING, with "Missing: 4 leaves." So did `Lacks G4, the last leaf of gathering G.`
4. **Plates are left off the checklist.**
   - `With 20 engraved and 2 woodcut plates.` should list 22 or be flagged, by rule 7. It listed 2. `With 6 plain and 4 colored plates.` listed 4.
   - `With 6 plain plates and 6 colored plates.` should list 12 or be flagged, as it is with 6 and 4. It listed 6.
   - `Plates facing pp. 10 and 11.` tells of two. It listed 1 plate.
5. **An original leaf is shown as a facsimile.** Rule 11 says that no other leaf is, so each should have a plain box or a question.
   - `Folding map (p. 20) supplied in facsimile.` and `Plate 3 (p. 20) in facsimile.` gave B6 `FAC [ ]`. The ticket says that a plate or a map stays an ordinary note.
   - `Gathering G in facsimile, other than G4.` and `Gathering G in facsimile (G1-2 only).` showed and counted all four leaves.
   - `G4 (lower half) in facsimile.` and `G4 in facsimile, lower corner only.` showed G4, though each is of less than a leaf.
   - `Often found with G4 in facsimile, but here original.` showed G4.
   - `Collation: A-F8 G4. pp. 48, 56. Pp. 47-50 in facsimile.` means F8 and G1, since only the second run has all those pages. It showed 26 leaves, C8 to G1.
6. **A leaf that's there is marked MISSING.** README.md says that a denial, or a loss of less than a leaf, loses nothing. NOTES.md says that other copies' losses are asked about.
   - `This copy doesn't lack A1.` and `It isn't missing A1.` marked A1. `This copy does not lack A1.` is right.
   - `The Bodleian copy lacks A1, which is present here.` and `Unlike A1, G4 is missing.` marked A1.
   - `B2 (corner) missing.` marked B2.
7. **Pages that are stated as short pass for a whole book.** `Collation: A-F8 G4. pp. 104 (of 112).` should be flagged, since the book has 104 pages and not 112, and no loss is named. The screen said "Formula, pages and notes agree." `Collation: A-F8 G4. 102 (of 104) pp.` wasn't read at all, and gave all 52 leaves a box.
8. **An illustration on a missing leaf is passed over.** `Woodcuts on B2-4. Lacks B3.` should be flagged, as NOTES.md says, and as it is with `Lacks B2.`

### Known gaps, for the owner to decide
README.md, NOTES.md or the ticket allows each of these. I tried them, and each could hurt, since none gets a flag.
- A facsimile gets a plain box after `G4 is a facsimile`, `Facsimile of G4`, `G4 replaced with a facsimile`, `G4 in fac-simile` or `The register in facsimile`. Should any other use of the word beside a leaf be asked about?
- `Frontispiece in facsimile` has a plain box, and isn't in the makeup line. Should plates in facsimile stand out too?
- A repeated page number means the first, and only a loss is flagged for it. So `Collation: A-F8 G4. pp. 88, 16 ads. Last leaf of ads (pp. 15-16) in facsimile.` shows A8, and gives the real one, G4, a plain box. That sits badly with rule 11.
- `Collation: A-F8 G4. G4 in facsimile tipped in after G3.` makes a book of 53 leaves. That sits badly with rule 12.
- Two notes about one gap are about one plate. So `Lacks the plate facing p. 10. Plate facing p. 11.` has no box for the plate that's there.
- `No G4` and `Lacks the register` leave every leaf a box. `Tear to H 2` isn't flagged, though there's no H.
- `It has 90 pp.` isn't checked, and `Collation: A-F8 G4. 26 leaves, 52 pp.` passes for 52 leaves.
- `12 plate leaves` and `12 leaves, plates` list no plates.
