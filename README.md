# makeup

A terminal editor for a rare book's catalog description. As you type, it unfolds the book's formula, draws the group at the caret, and flags whatever disagrees among the formula, the pages, the missing leaves and the illustrations. It also prints a leaf-by-leaf checklist for packing and inspection.

    stet build
    tmp/main examples/bees.txt                # edit a description, or start a new one
    tmp/main examples/bees.txt --checklist    # print its checklist

The example has one mistake to find. `--checklist` exits with 1 if anything is flagged, and with 2 if it can't read the file.

    ╭ Group B: 8 leaves ────────────────╮
    │  A  B  C  D  E  F  G              │
    │                                   │
    │ ╭──────── B1      9   10          │
    │ │ ╭────── B2     11   12          │
    │ │ │     ┄ Plate                   │
    │ │ │ ╭──── B3     13   14          │
    │ │ │ │ ╭── B4     15   16          │
    │ │ │ │ ╰── B5     17   18          │
    │ │ │ ╰──── B6     19   20          │
    │ │ ╰────── B7     21   22 noted    │
    │ ╰──────── B8     23   24          │

## Keys
| Key | What it does |
|-|-|
| F1 | Help |
| F2 | Choose the alphabet |
| F3 | Go to the next flag |
| F4 | See the checklist |
| Tab, Shift-Tab | Draw the next or the previous group |
| Ctrl-P | Print the checklist to NAME.checklist.txt, in the working folder |
| Ctrl-Z, Ctrl-R | Undo, redo |
| Ctrl-S, Ctrl-Q | Save, quit |

## What to write
A description is plain text. These parts of it are understood, and are colored to show how they were read.

| Part | Examples |
|-|-|
| Formula | `A-F8 G4`, `Collation: pi2 *4 [A]⁴ B-2C^8`, `A-M8/4` for sizes by turns, `²A-D8` for a second series |
| As issued | `G4(-G4)` was cut out of every copy, `B8(±B2)` was replaced, and `B8(B3+1)` has an extra leaf |
| Alphabet | `Alphabet: omits J, U, W.`, which is the default, or `Alphabet: omits none.` |
| Pages | `pp. [8], viii, 96`, `(8), 96pp.`, `pp. xii, 90, [1, blank], [1 errata]`, `Pagination: [1-2] 3-96`, `pp. 96 [i.e. 98]` |
| Missing | `Lacks 3 leaves (A1, B2.7)`, `Lacks title (A1) and colophon (G4)`, `G4 missing`, `Lacks pp. 3-4`, `Lacks gathering C` |
| Inserted | `Errata leaf inserted after G4`, `2 leaves inserted before B1` |
| Pictures | `Frontispiece and 2 plates, facing B1 and p. 40`, `Woodcuts on C2, C3v`, `Lacks the map facing D1`, `11 (of 12) plates`, `12 plates, one missing`, `Lacks plate 7` |
| Other notes | `Tear to B2-4`, `gathering E browned`, and anything else that names a leaf, a group or a page |

Part one note from the next with a semicolon or a full stop. NOTES.md has the finer rules.

A bare number that follows a leaf, after a comma or "and", is a leaf of the same group: `Lacks G2 and 3 as usual`. The limit is that it isn't one if it counts leaves, pages or pictures (`lacks A1 and 2 engraved plates`), or is a size (`20 x 13 cm`). Any other count is taken for a leaf, so write `G4 has 9 wormholes`, and not `G4, 9 wormholes`.

### Words of loss
When a sentence has a word of loss, and it isn't clear whether that covers a leaf or a plate that it names, that leaf or plate is flagged and you're asked. To answer, reword it as `Lacks G4` or `Lacks the plate facing B1`, or move what isn't lost to a sentence of its own.

The words are lack, lacks, lacked, lacking, want, wants, wanted, wanting, missing, without, minus, sans, absent, excised, removed, extracted, discarded, omitted, stolen, lost, gone, loss of, complete except, no longer present; cut, torn, ripped or taken with out or away; and not or never with present, here, bound or included.

It's clear if the word is denied (`G4 not missing`), is about something less than a leaf (`Corner of B2 missing`), or the leaf has a note of its own (`Lacks A1; B2 torn`, `Lacks A1, with a tear to B2`). A loss that has none of the words goes on the checklist as an ordinary note, so see that a missing leaf turns magenta.

## What's proved
- A range of letters has each letter between its ends that the alphabet doesn't omit, and no other.
- Unfolding a group of n leaves gives leaves 1 to n, and no others.
- If the stated pages don't come to two for each leaf, they're flagged.
- A leaf, or an end of a range of leaves, that's found in a note is flagged if the book doesn't contain it.
- The checklist has one entry for each leaf, in order, which is marked as missing exactly if a note was read as saying so.

Reading the prose is only tested: finding the formula's ranges, the pages and the leaves in it, deciding what each note says and which leaves it covers, and asking about a leaf or a plate that a word of loss may cover. So are canceled and inserted leaves, the number on each page, plates and illustrations, the printed layout, the screen and saving.
