# Tweed Draft Loom Fitter

`loomfit` rearranges a weaving pattern for a smaller loom, without changing the cloth. You give it
a *draft*, which is a pattern in a Weaving Information File (WIF). It writes a fitted draft and a
sheet of instructions to keep beside the loom, or it explains what won't fit.

## The weaver's words
- An **end** is a lengthwise thread, and the ends together are the *warp*.
- A **pick** is a crosswise thread, and the picks together are the *weft*.
- A **shaft** is a frame that moves a group of ends, each held in an eyelet called a *heddle*.
- A **pedal** moves the shafts that are tied to it. The *tie-up* lists those, and the *treadling* lists
  the pedals for each pick. A *liftplan* lists each pick's shafts directly.
- The **shed** is the gap that opens for a pick. In a rising shed the pedals raise their shafts, and in
  a sinking shed they lower them.
- The **repeat** is the shortest run of ends, or of picks, that makes the whole pattern when it's woven
  over and over.
- A **float** is a loose length of thread, which passes several others without being tied down.
- A **blank** is an end that no pick moves, or a pick that moves no end.

## Fitting a draft
Build the program with `stet release -o out/loomfit`, which needs Python 3.11 or later and a C compiler,
and keep the out/ folder together. Then name a draft, a folder to write to, and your loom's size.

    $ out/loomfit examples/herringbone.wif fitted --shafts 4 --pedals 6
    Fitted from 8 shafts to 4 shafts and 4 pedals.
    The cloth is 48 ends by 16 picks, and its repeat is 16 ends by 4 picks.
    The longest warp float is 2.
    The longest weft float is 2.
    Wrote fitted/herringbone-fitted.wif and fitted/herringbone-threading.txt.

A whole piece, such as this towel, repeats only in its *body*, between *borders* such as hems. A blank
first or last end in a border is a *floating selvedge*, which you catch by hand, so it gets no warning.

    $ out/loomfit examples/towel.wif fitted --shafts 4 --pedals 6 --borders
    Fitted from 8 shafts to 4 shafts and 6 pedals.
    The cloth is 66 ends by 40 picks, and its repeat is 16 ends by 4 picks.
    The body runs from end 10 to end 57.
    The body runs from pick 9 to pick 32.
    End 1 is a floating selvedge.
    End 66 is a floating selvedge.
    The longest warp float is 3.
    The longest weft float is 3.
    Wrote fitted/towel-fitted.wif and fitted/towel-threading.txt.

This twill was written for a sinking shed, and is tied up again for a loom whose shafts rise.

    $ out/loomfit examples/twill.wif fitted --shafts 4 --pedals 6 --shed rising
    Fitted from 4 shafts to 4 shafts and 4 pedals.
    Changed from a sinking shed to a rising shed.
    The cloth is 12 ends by 8 picks, and its repeat is 4 ends by 4 picks.
    The longest warp float is 3.
    The longest weft float is 3.
    Wrote fitted/twill-fitted.wif and fitted/twill-threading.txt.

## Options and exit codes
| Option | What it does |
|-|-|
| `--shafts N`, `--pedals N` | These give your loom's size, and both are required. |
| `--feet 1` | This allows only one pedal at a time. Otherwise a pick may take two, if pedals run short. |
| `--shed rising`, `--shed sinking` | This ties the draft up so that your loom weaves it face up. Otherwise the draft keeps its own shed. |
| `--max-float N` | A float that passes more than N threads gets a warning, though the draft is still written. The default is 7. |
| `--borders` | This looks for a body between borders, and the sheet then gives each part in turn. |

The program exits with 0 if it wrote both files, 1 if the draft won't fit, 2 for a bad file or option,
3 if it couldn't write, and 4 if its own check failed.

## Names that are checked
A misspelled name isn't guessed at. The draft is fitted without it, and a run that succeeds names it on
standard error, as in `Warning: ignored [WARP COLOURS].` The case of letters doesn't matter.
- The known sections are WIF, CONTENTS, TEXT, NOTES, COLOR PALETTE, COLOR TABLE, WEAVING, WARP, WEFT,
  THREADING, TIEUP, TREADLING and LIFTPLAN. WARP or WEFT may also be followed by COLORS, SYMBOLS,
  SYMBOL PALETTE, SYMBOL TABLE, SPACING, SPACING ZOOM, THICKNESS or THICKNESS ZOOM.
- The keys of [WEAVING] are Shafts, Treadles and Rising Shed.
- The keys of [WARP] and [WEFT] are Threads, Color, Units, Spacing, Thickness, Spacing Zoom,
  Thickness Zoom, Symbol and Symbol Number.

Other sections' keys aren't checked, so a misspelled Title or Range gets no warning.

## What could surprise you
- **Files are replaced without asking.** Fitting tweed.wif replaces any tweed-fitted.wif and
  tweed-threading.txt in the folder, even another pattern's. A refusal leaves the old ones there
  without saying so, even if they're for the other shed.
- **A draft that's refused might still be woven.** Only shafts that always move together are combined,
  so another threading might need fewer. Above about ten pedals, the search for a two-footed tie-up may
  give up, even on an easy draft. It says so, and asking for fewer pedals may then work.
- **An end that never moves gets no shaft,** even if you have some to spare, so a real thread will lie
  in the middle of the shed.
- **Changing the shed can take more shafts or pedals,** since each pick must move just the ends that it
  left alone. A four-shaft towel with floating selvedges needs five shafts.
- **Changing the shed can change the warnings.** An end that always moved becomes blank, so floats may
  be given as longer, or it may pass for a floating selvedge and lose its warning. The fitted draft
  forgets its old blanks, so fitting that one again can miss a long float.
- **Floats aren't measured where the whole draft meets itself,** but on its shortest repeat. Pedals
  1 1 1 1 2 1 1 1 1 2 1 1 1 1 are given a float of 4, yet weaving all 14 twice makes one of 8.
- **The repeat and the sheet ignore thickness and spacing.** The summary says when threads have their
  own, which only the fitted draft shows.
- **`--borders` finds only one body each way,** so a sampler may get none. A border is shortened on the
  sheet only if all of it repeats.
- **A file that's cut short in its last section gets no warning of its own.** The lost threads may come
  out blank, or in the usual color.
- **Reading is strict.** Free text, or a repeated key or section, gets a draft refused, except in a
  [PRIVATE ...] section, which is skipped. Even there, a byte that isn't UTF-8 garbles the accents in
  a UTF-8 title or note.
- **Any line that starts with `[...]` begins a section,** even if [CONTENTS] doesn't list it. So
  `[see over]` ends the notes, and `[WARP COLORS]` in a private section recolors the cloth.

## What is proved, and what is only tested
**Every run checks the new draft** by reading it back. It must have the same thread on top and the same
colors at every crossing, have the right shed, and fit your shafts, pedals and feet. It's proved that the
checks of cloth and size accept exactly such drafts, and that only a checked fit of your file is saved.

**These are proved,** starting from the drafts as they were read.
- The sheet and the summary come from that same fit, with your `--max-float` and `--borders`.
- The repeat that's found gives every end and pick when it's woven over and over, and no shorter one
  that comes twice in full does.
- The body is the longest stretch that repeats, and there are borders just when it has more than half
  of the threads but not all. Border, body and border give every thread in order.
- An end is a floating selvedge just when it's the first or last, it's in a border, and the fitted draft
  never moves it.
- No loose length, on either side of the cloth, is longer than the float that's measured for its thread,
  even over the repeat's edge, through a border's join or past either draft's blanks. Nor is a float
  measured too long, except that stopping at a bordered cloth's edge is only tested.
- Every run that succeeds prints the longest warp and weft floats, among threads that are ever tied
  down. It warns, with their count, just when threads other than floating selvedges float too far or
  are never tied down. The sheet lists those threads, leaving out a body's later repeats.
- Such a run warns of every name that was found to be ignored.
- Heddles are counted on every shaft that an end is on.
- No file is replaced or removed until the system has said that it isn't the draft being read. The old
  sheet is removed first and the new one is saved last, and a run that succeeds has saved both files.

**Everything else is only tested.**
- Reading WIF is only tested, though the check relies on it for both drafts. That includes choosing
  between a treadling and a liftplan, and finding the ignored names. A separate reader also weaves
  generated drafts and their fits. No files from other weaving programs have been tried.
- Tests check that a draft is refused only if its combined shafts are too many or no tie-up weaves it,
  apart from a search that gives up.
- A test follows the sheet's tie-up, threading, treadling and colors as a weaver would.
- Tests check that titles and notes are kept, and that neither a crash nor two runs at once leave a
  sheet beside the wrong draft.
- The other wording and numbers, the files' names, the defaults and the exit codes are only tested.

NOTES.md has the rules that must always hold, and the finer ones that this page leaves out.
