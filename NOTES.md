# Notes

## Open questions
- **How does the binder say where blanks may go?** The spec doesn't say. Here they name places (the front, the back, or after a page), each with an optional maximum. If they name none, blanks go only at the back.
- **Must odd pages be right-hand pages?** The spec doesn't ask for it, so the check doesn't either. The planner adds blanks two at a time where it can, but an odd number of them at the front does put page 1 on the left.
- **Who picks the mix of signatures?** "The signature sizes" could be the sizes on offer, or the book's exact sequence. Both work: the planner picks from the sizes unless it's given the sequence.
- **What is an edited plan checked against?** The page count, blank places and folds that the plan itself states. Someone who edits those has described another book.

## Rules that must always hold
1. Every page of my book is printed exactly once.
2. When I fold, gather and trim the sheets as the plan says, the pages read in order from front to back.
3. No page comes out upside down or sideways.
4. Every spare position is an explicit blank, and blanks are only where I allow them.
5. No leaf falls out when I trim the book.
6. I'm never handed a plan that hasn't passed the folding simulation, and a plan that I edit is held to the same check.
7. A plan that would make a correct book isn't refused.
