# Notes

## Rules that must always hold
1. Every page of my book is printed exactly once.
2. When I fold, gather and trim the sheets as the plan says, the pages read in order from front to back.
3. No page comes out upside down or sideways.
4. Every spare position is an explicit blank, and blanks are only where I allow them.
5. No leaf falls out when I trim the book.
6. I'm never handed a plan that hasn't passed the folding simulation, and a plan that I edit is held to the same check.
7. A plan that would make a correct book isn't refused.
8. If the places that I allow can keep every odd page on the right, the planner's plan does, whatever order I list them in.
9. The command warns me exactly when a plan that passes has a page on the wrong side.
10. No measured page crosses a crease, leaves its sheet or overlaps another.
11. The two faces of each leaf are measured exactly back to back.
12. Folded and gathered, with each leaf pushed out by its depth times the thickness, all pages line up at head, foot and fore-edge, whatever the mix of signatures.
13. Every sheet lies wholly on the paper, and clear of the gripped strip.

## Other rules
- Books are bound on the left, so the first face is on the right, and the faces alternate from there, blanks included. If the last fold is `top` or `bottom`, the pages are printed sideways on the sheet, and come out upright.
- A signature's sheets are folded one by one and then nested, not stacked and folded together.
- A signature is sewn through its last fold, and every other crease is trimmed off. So a gatefold is refused, and every size is a multiple of 4. In a plan's text, such folds count as input that can't be read, with exit code 2.
- An edited plan may fold two signatures of one size differently, though a request can't.
- Among mixes that are equally good, thicker signatures win, and they come first in the book.
- `--blanks` and `--sequence` each take one list, and are refused if they're given twice. A place for blanks can be listed only once, and after the last page is the same place as the back.
- In a plan's text, signatures and sheets are numbered in order from 1 through the whole book, and a sheet's front comes before its back. `#` starts a comment. Blank lines, and extra spaces between words or around `=` and `,`, don't matter, but a word such as `4v` or `front:2` can't have a space in it.
- Rows and columns count from 1 at the top left of the side that you're looking at.
- A rejection names one mistake: a sheet of the wrong shape if there is one, or else the first that a reader would meet.
- The warning about sides comes last: after the output, or after the message that the output was lost or that a sheet doesn't fit the paper. If the warning itself can't be written, nothing else changes.
- `measure` reads its options before the plan, so a bad length exits with 2 even if the plan would be rejected. A length may have leading zeros, but no sign. A grip's edge is in lower case, and `4,5,6`, `148x210` and `top:15` can't have spaces in them.
- A grip of 0 isn't the same as no grip: it puts the sheet against that edge.
- A blank has no rotation of its own, so it's measured the way up that the folds would need a page to be, even in a signature that's all blanks.
- Measurements are never rounded, however large. Centring a sheet can give them a fourth decimal place.
- Only memory limits a book's size, at about 120 MB for a million pages in octavos, 240 MB to measure them, or 480 MB with `--list`. The command exits with 102 if it runs out. Time grows with a sheet's size times its number of folds, so a zigzag of 8,000 folds takes several seconds.
