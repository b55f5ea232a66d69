# Notes

## Open questions
- Do the stated pages describe the complete book, or the copy in hand? They're taken to describe the complete book, so a missing leaf keeps its two pages.
- Is a plate one of the leaves that account for two pages? Dealers leave plates out of both the formula and the pages, so plates are counted by themselves. An inserted leaf does take two of the stated pages.

## Rules that must always hold
1. Every leaf accounts for exactly two pages, numbered or not, and stated pages that don't come to that are flagged.
2. A letter range skips the letters that my alphabet omits, and no others.
3. A note about a leaf that the formula doesn't contain is always flagged.
4. The checklist has every leaf once, in the book's order, and never has me tick off a leaf that I said is missing.
5. What I typed is never lost without my being asked.
