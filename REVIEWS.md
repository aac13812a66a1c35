# Reviews

## 2027-01-06, after `--grip` (at 1ef219d)
No bug was found.

### For the owner to decide
Both are deliberate and in NOTES.md, but each could spoil a print run without a warning.

1. **A `left` or `right` grip keeps no room on that same hand of the back.**

       impose plan 16 -s 16=right,top,left |
         impose measure - --page 148x210 --paper 620x450 --grip left:15

   This exits with 0. The sheet is at `left 15` on the front and `left 1` on the back, where pages 7
   and 2 start at `left 4`. That's right if the press holds the same edge of the paper both times. But
   if you turn the paper from left to right and feed it with its left edge leading again, 11 mm of
   those pages is in the grippers. Should a side grip keep room at both edges, or is this enough?
   `top` and `bottom` aren't affected.
2. **An edited plan can lose its last page and still pass.** Take the README's plan of 11 pages, and
   change `11^` to `blank` and `pages 11` to `pages 10`. `check` says `ok: 10 pages` and exits with 0.
   You've already ruled that a plan is checked against what it states itself. Since then `measure`
   has been added, which applies the same check but prints no summary to show the new count.

### What was tried
- About 16,000 random requests, against a separate model written from the README and the tickets.
  They had up to five folds of every kind, nested sheets, mixes, sequences and up to four places for
  blanks. The model found the best mix and sharing by trying them all. Plans, lists, warnings and
  refusals all agreed.
- Each of the 10,000 resulting plans was checked with one edit, and measured with random lengths,
  with each grip and with none, on paper that fits exactly, by 0.001, easily or not quite. All agreed.
- All 24 given cases, and malformed, repeated, empty and extreme options.
- Plans cut short at every byte, given twice, damaged at random 5,000 times, or read through a link or
  a pipe. Also CRLF, tabs, a byte order mark, other encodings, and comments that look like plan text.
- A million pages in folios, octavos and one signature, 200 sizes on offer, 9,000 places for blanks
  and a zigzag of 2,000 folds. None took much over a second, and memory was as NOTES.md says.
- The library, copied into a new project as the README says. Its example and its tests run, empty
  requests are refused, and a caller's edit to a `Verified` doesn't compile.

## 2027-01-06, a second look (at 97f3104)
No bug was found. The two gaps above are still there, and still for the owner to decide.

### What was tried
This review looked where the one above didn't.
- 2,000 plans written by a separate model, without the planner. They had up to 12 folds, up to seven
  nested sheets, and blanks in up to eight places. The model folded the printed millimetres as rigid
  paper, nearly always with a grip. Every page lined up and backed up, and the planner put each
  position where the model did.
- 8,000 copies of those plans with up to four edits each, including blanks moved to another place.
  Every verdict, every position named in a rejection and every warning agreed with the model.
- 6,000 requests with five to eight places for blanks, most with small maximums, against the best of
  all sharings. All agreed.
- A pipe's reader, a pipe's writer and a named pipe that each stall for over five minutes. Also
  non-blocking pipes, a socket, a terminal, and stopping and resuming the command. Nothing was lost.
  A limit on file size gives exit code 3, and an interrupt ends the command at once, never with 0.
- Odd file names, a folder or a closed input as the plan, other ways of writing numbers and options,
  and arguments that aren't UTF-8. Also plans with CR endings, no-break spaces, a merge marker, or the
  warning saved into them. Each was read correctly or refused.
- 20 million pages in folios, octavos and one signature, which took at most 21 seconds a command, and
  a plan with a million places for blanks. Planning a zigzag of 8,000 folds takes up to 500 MB for only
  32,004 pages, but no real sheet is folded like that.
- The library, with a scheme built from `Fold`s and with ragged, reordered and empty plans. Its
  measurements matched the command's.
