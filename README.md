# impose

A book is printed on large sheets, with several pages on each side. The sheets are folded into bundles
called signatures, which are stacked, sewn and trimmed to make the book. A signature is one folded
sheet, or several that lie one inside another, and its size is the number of pages that it holds.

This program decides where each page goes on the flat sheets, and which way up, so that the finished
book reads in order. Printers call that job imposition. The program is a library for bookbinders, with
a small command that drives it. It can mix thick and thin signatures, and it marks each spare position
as a blank.

Before it gives you a plan, it folds the sheets in simulation and reads the trimmed book from front to
back. [How sure it is](#how-sure-it-is) says what is proved and what is only tested.

## Plan a book, check it and measure it

The examples on this page run in order. First build the command, from the top of the project:

    stet build && cp tmp/main tmp/impose && cd tmp

**Plan the book.** This one has 11 pages. It may use signatures of 8 pages, folded from the top and
then from the left, and signatures of 4, folded from the left. The plan draws each side of each sheet:

    $ ./impose plan 11 -s 8=top,left -s 4=left > book.plan
    $ cat book.plan
    # ^ > v < point to the head of each page. Turn a sheet left to right to see its back.
    # Fold it with its back up. Nest a signature's sheets with the first outermost.
    pages 11
    blanks back

    signature 1 8=top,left
    sheet 1 front
         5v     4v
         8^     1^
    sheet 1 back
         3v     6v
         2^     7^

    signature 2 4=left
    sheet 2 front
      blank     9^
    sheet 2 back
        10^    11^

**Check it.** A plan is plain text, so you can edit it and have it folded in simulation again. The
second command here turns page 4 around on its way to the check:

    $ ./impose check book.plan
    ok: 11 pages in order and upright, 1 blank (allowed: back), 2 signatures
    $ sed 's/4v/4^/' book.plan | ./impose check -
    impose: rejected: sheet 1 front, row 1, column 2: page 4 comes out upside down

An edited plan is held to the page count, places for blanks and folds that it states itself. So it
still passes if you blank its last page and lower its `pages` line too. The summary from `check`
repeats the count and the places, but `measure` prints no summary.

**Measure it.** `measure` checks the plan just as `check` does, and then gives each page's place in
millimetres. It allows for the trim, which is cut from the book's edges, and for creep, which is how
far folding pushes out a signature's inner leaves. It prints the trimmed book's size, and then each
side's sheet, creases and positions, row by row:

    $ ./impose measure book.plan --page 100x150 --trim 4,5,6 --thickness 0.1
    book width 100.1 height 150
    sheet 1 front left 0 top 0 width 210.2 height 320
    crease left 105.1
    crease top 160
    page 5 left 5.1 top 6 rotation 180
    page 4 left 105.1 top 6 rotation 180
    page 8 left 5 top 164 rotation 0
    page 1 left 105.2 top 164 rotation 0
    ...

## Choosing signatures and blanks

`plan` takes the number of pages, and these options.

| Option | What it does |
|-|-|
| `-s SIZE=FOLDS` | Offers a size of signature. The planner picks the mix that leaves the fewest blanks. |
| `--sequence 16,8,16` | Uses exactly these signatures, from front to back. |
| `--blanks front:2,after-12,back` | Says where blanks may go, and after a colon, at most how many. The default is `back`, and `none` allows none. |
| `--list` | Prints each page's signature, sheet, side, row, column and clockwise rotation. `check` takes it too. |

The planner shares out the blanks so that odd pages are on the right and even ones are on the left, or
else so that the first page on the wrong side comes as late as it can. As far as that allows, it fills
the places in the order that you list them.

A plan isn't rejected for its sides. If one passes with a page on the wrong side, every command names
the first such page on standard error, and its output and exit code are the same as ever:

    $ ./impose plan 3 -s 4=left --blanks front > short.plan
    impose: warning: page 1 comes out on the left

## Exit codes

The exit code is 1 for a rejected plan, 2 for input that can't be read or a request that can't be
met, and 3 if some of the output was lost, as on a full disk or in a pipe whose reader stops
early, such as `| head`.

## Measuring the sheets

In what `measure` prints, `left` and `top` run from the paper's top left corner, on the side that
you're looking at, to the top left of the space covered, however the page is turned.

| Option | What it gives |
|-|-|
| `--page 148x210` | The width and height of an upright page. It's required. |
| `--trim 4,5,6` | The waste at the head, the fore-edge and the foot, or one number for all three. The default is 3. |
| `--thickness 0.1` | The paper's thickness. The default is 0. |
| `--paper 640x450` | The width and height of your stock. Each sheet is centred on it unless there's a grip, and is never turned. Without it, the paper is the sheet itself. |
| `--grip bottom:15` | The strip that the press holds, at the paper's `top`, `bottom`, `left` or `right`. Each sheet lies exactly that far from that edge, and is centred the other way. It needs `--paper`. |

A length is in millimetres, up to 10000, with up to three decimal places. Only trim, thickness and a
grip may be 0. If a sheet and any gripped strip don't fit the paper together, the command prints
nothing, names the first such sheet, and exits with 2.

A grip's edge is named as you see it from the front. The paper is turned from left to right, so with
`--grip left:15` a sheet is 15 from the front's left and 15 from the back's right. That keeps its two
sides back to back. No room is kept at the back's left, so the press has to hold the same edge of the
paper both times.

A leaf's depth is how many leaves lie between it and the nearer end of its signature, and the book's
creep is the thickness times the greatest depth in the book. The creases divide a sheet into equal
panels. With its page upright, a panel is creep + page width + fore-edge trim wide, and head trim +
page height + foot trim high. The page lies the head trim below the panel's head, and its gap from the
spine is the creep less the thickness times its leaf's depth. A blank is measured as a page would be.

## Describing folds

Lay the sheet on the table with its back up, and don't turn it between folds. A fold names the edge
that moves, and takes every layer with it. The last fold makes the spine, and leaves the first page
on top.

| Fold | What you do |
|-|-|
| `left`, `right`, `top`, `bottom` | Fold that half over the other. |
| `top-under` | Fold it behind the other. |
| `top:1`, `left-under:2` | Move just that many rows or columns of pages, up to half. |

| Scheme | What it makes |
|-|-|
| `4=left`, `8=top,left`, `16=right,top,left` | A folio, a quarto and an octavo |
| `12=top:1,bottom,left` | A letter fold, and then the spine |
| `24=top:1,bottom-under,right,left` | A zigzag, and then two parallel folds |
| `20=left` | Five sheets, each folded once, one inside another |

## The library

Copy src/ into your project without main.stet, main.tests and command_tests/. The library does no
input or output. This example uses it from a file beside its modules:

```stet
import ./books { Allowance, Book }
import ./lengths { Dimensions }
import ./listing
import ./measuring { Setup }
import ./planner
import ./schemes { Scheme }
import ./verification

fn main() {
  book = Book(11, [Allowance { place: :back }])
  verified = planner.plan(book, [Scheme.parse("8=top,left"), Scheme.parse("4=left")])
  for placement in listing.placements(verified) {
    Console.print("{placement.slot}: {placement.position}")
  }

  if verified.first_on_wrong_side() is some(page) {
    Console.print("page {page} is on the wrong side")
  }

  setup = Setup { page: Dimensions { width: 148, height: 210 }, thickness: 0.1 }
  for signature in measuring.measure(verified, setup).signatures {
    corner = signature.sheets[0].front[0][0].corner
    Console.print("sheet {signature.sheet}, first position at {corner.left}, {corner.top}")
  }

  var edited = copy verified.plan
  edited.signatures[0].sheets[0].front[0].swap(0, 1)
  _ = verification.verify(edited) catch e { Console.print("rejected: {e}") }
}
```

`planner` chooses the signatures (`mixes`), adds the blanks (`blanks`), and places the pages by
unfolding the finished bundle (`layout`). `verification` works the other way, and shares none of that
code: it folds the flat sheets (`folding`) and binds them (`bindery`). `plan_text` writes and reads
plans. `measuring` places each page on its folded leaf, and follows the leaf back to the flat sheet.
Its results are `Distance`s, which print as millimetres, and count ten-thousandths of one. They're in
the same signatures, sheets, rows and columns as the plan, and `measurement_text` writes them.
A signature's `front` and `back` give its sheets' corner and creases on each side. A `Setup` that has
a `paper` may also have a `grip`, such as `Grip { edge: :bottom, length: 15 }` from `lengths`. Making
one with a grip and no paper panics.

A module's tests are beside it, and the command's are in src/main.tests and src/command_tests/. The
longer proofs are in src/proofs/. To check them all, run `stet prove --thorough` and then
`stet test --thorough --scripts` from the top of the project.

## How sure it is

In short, every plan is folded in simulation before you get it, and it's proved that a plan which
passes has each page exactly once, in order and upright, with blanks only where you allow them. It's
also proved that the planner picks the mix with the fewest blanks, and that measured pages stay on
their sheets, lie back to back and line up when folded. The planner's layout isn't proved, but is
checked on every call.

The proofs are about plans and numbers inside the program. That those are read and printed correctly
is only tested. So is the simulation's likeness to real paper, which every rule about the folded book
relies on.

### In detail

**Checked on every call.** Every plan, new or edited, goes through the simulation. That's the only way
to get a `Verified`. The planner's layout isn't proved: if it ever failed the check, the planner would
panic and return nothing. It would do the same if the simulated book had its blanks anywhere but where
the planner chose to put them.

**Proved of every plan that passes,** new or edited. A plan is held to the page count, places for
blanks and folds that it states itself, so editing those changes what's checked. Most of these rules
are stated in src/proved.stet.
- Each page of the book is printed exactly once on the flat sheets, and no other page is.
- The simulation reads each position of the flat sheets exactly once, and reports the page or blank
  that's printed there.
- In the simulated book, the pages are in order and upright.
- Every spare position is a blank. Blanks come only before page 1, after page N or after the last page,
  where `front`, `after-N` or `back` allows them, and within each maximum.
- `listing.placements` gives every position once, in the simulated book's order, with the page and
  rotation that the flat sheet has there.
- `first_on_wrong_side` gives the simulated book's first page that's odd and on the left, or even and on
  the right, and none exactly when there's no such page.

**Proved of the check and the command.**
- The check passes a plan exactly when its sheets have the right shape and the simulated book keeps the
  rules above. Which text can be read as a plan, and which folds are accepted, is only tested.
- No plan can crash the check, and no text can crash the reading of one, short of running out of memory.
- Apart from its help, the command writes nothing to standard output until a plan has passed, and the
  plan that it draws is one that did.
- It warns exactly when a plan has passed with a page on the wrong side, once, and of the first such
  page. Writing that line, with the side that it names, is only tested.
- If writing to standard output fails, the exit code is 3.

**Proved of the planner,** whenever it returns a plan or a refusal.
- A plan is for the book that was asked for, and folds each signature as offered. If a sequence was
  given, it has exactly that sequence.
- Otherwise, no mix of the offered sizes leaves fewer blanks, or as few with fewer signatures.
- No plan from the same schemes, even one made by hand, keeps odd pages on the right and even ones on
  the left further into the book. If you give a sequence, only a plan with fewer positions might. The
  choice of where the blanks go is proved. That the sheets have them there is checked on every call.
- A sequence is refused exactly when one of its sizes isn't offered, a size is offered twice, the pages
  or the blanks don't fit, or it has more than 2^48 positions.
- Without a sequence, a book is refused only if a size is offered twice, or no plan from those schemes
  would pass the check, even one made by hand.

**Proved of the measurements,** whenever `measuring.measure` returns them. The rules are in
src/measured_rules.stet. They take the paper to be turned from left to right between its two sides.
- Every position of the plan is measured, with the page or blank that the plan has there.
- No page or blank crosses a crease, leaves its sheet or overlaps another.
- The two faces of each leaf are exactly back to back, and so are each sheet's edges and creases.
- Folded in simulation, with each leaf pushed out by its depth times the thickness, all of the book's
  pages line up at head, foot and fore-edge. Beyond each of those edges is just the trim that was
  asked for, and at the fore-edge, as much more as the leaf is pushed out.
- Each sheet lies wholly on the paper. Without a grip, it's exactly in the middle.
- With a grip, each sheet is clear of the strip, exactly that far from that edge, and centred the other
  way. The strip is at the same edge of the paper on both sides, so a `left` one is on the back's
  right. Nothing keeps pages away from the opposite edge.
- If no paper is given, no plan is refused. That a sheet which fits your paper isn't refused is only
  tested.
- No plan or lengths can crash the measuring or overflow a number, short of running out of memory.

**Only tested.** Tests check each of these, and no proof does.
- The simulation puts the faces in the order that paper does, and turns them as paper does. It's
  compared with traditional impositions, and with a separate model that folds, nests and gathers paper
  in three dimensions, on generated books with up to six folds and three sheets to a signature.
- Folds are refused exactly when trimming would cut a leaf loose in that same model.
- The planner's layout always passes the check and follows the sharing, so that it doesn't panic.
- Thicker signatures win a tie between mixes, and the place listed first wins one between sharings.
  The sharing is compared with the best of all that are possible, on small and generated books.
- A rejection names the first mistake, and its position.
- Options and plans are read correctly, and the sheets and the list are printed correctly. On generated
  books, sheets that are printed from the list are folded by the paper model, and the drawing is
  compared with the list.
- The creep is no more than the deepest leaf needs, and the head trim is at the end of the page that its
  rotation points to. A refusal names the first sheet that doesn't fit, and the size that it needs. On
  generated plans, the command's whole output is compared with a model that measures by hand, and the
  measured pages are folded by the paper model.
- Lengths and grips are read and converted to `Distance`s correctly, and the measurements are printed
  correctly.
- The command hands the planner the request that was typed. This is tried on generated requests.
- The other exit codes are as given above, and the command handles books of up to a million pages.
