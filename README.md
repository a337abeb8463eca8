# Tweed Draft Loom Fitter

`loomfit` rearranges a WIF weaving draft for a smaller loom, without changing the cloth. It combines
shafts that always move together, derives the tie-up, and finds the repeat and any long floats
(loose lengths of thread). It writes a fitted draft and a threading sheet, or explains what won't fit.

## Running it
Build it with `stet release -o out/loomfit`, which needs Python 3.11 or later and a C compiler.
Drafts are read by Python's configparser, in a sandbox, so keep the out/ folder together.

    $ out/loomfit examples/herringbone.wif fitted --shafts 4 --pedals 6
    Fitted from 8 shafts to 4 shafts and 4 pedals.
    The cloth is 48 ends by 16 picks, and its repeat is 16 ends by 4 picks.
    The longest warp float is 2.
    The longest weft float is 2.
    Wrote fitted/herringbone-fitted.wif and fitted/herringbone-threading.txt.

    $ out/loomfit examples/herringbone.wif fitted --shafts 2 --pedals 6
    loomfit: the draft won't fit: it needs 4 shafts, and the loom has 2. No two of these always move together:
    Shaft  Heddles  Old shafts
        1       12  1, 5
        2       12  2, 6
        3       12  3, 7
        4       12  4, 8

- If the pedals run short, some picks take two at once. `--feet 1` forbids that, as most
  countermarch looms need.
- A float that passes more than 7 threads gets a warning, and a line on the sheet. `--max-float N`
  changes the 7. The draft is still written.
- An end that no pick moves, such as an empty dent, is blank, and so is a pick that moves no end. A
  blank ties nothing down, counts in the length of a float that passes it, and gets a warning itself.
- It exits with 1 if the draft won't fit, 2 for a bad file or option, 3 if it couldn't write, and 4
  if its own check failed.
- A draft of 2,000 ends by 2,000 picks takes about half a second, and one of 10,000 by 10,000 ten.
  A file with a 12 MB photograph pasted into it is refused at its first bad line, in under a second.

## Selvedges, borders and hems
A draft with edges has no repeat as a whole. `--borders` says that it's a whole piece, and finds the
repeat in its body. This towel is a herringbone between selvedges and tabby hems.

    $ out/loomfit examples/towel.wif fitted --shafts 4 --pedals 6 --borders
    Fitted from 8 shafts to 4 shafts and 6 pedals.
    The cloth is 66 ends by 40 picks, and its repeat is 16 ends by 4 picks.
    The body runs from end 10 to end 57.
    The body runs from pick 9 to pick 32.
    End 1 is a floating selvedge.
    End 66 is a floating selvedge.
    The longest warp float is 3.
    The longest weft float is 3.
    Wrote fitted/towel-fitted.wif and fitted/towel-threading.txt.

The sheet then gives each part in turn, shortened to its own repeat. Its treadling begins:

    Picks 1 to 8
    Weave these 2 picks 4 times.

    Pick   1  2
    Pedal  5  6
    Color  2  2

    Picks 9 to 32
    Weave these 4 picks 6 times.

- The body is the longest stretch of ends, or of picks, that has a repeat, colors included. It needs
  more than half of the threads. A direction with no borders is treated as it is without the option.
- Where there are borders, floats are measured through the joins, and stop at the cloth's edge. The
  warning counts the whole cloth's threads, and the sheet lists the borders' and the first repeat's.
- A blank first or last end in a border is a floating selvedge, and gets no warning.
- The fitted draft is the same file with and without the option, and takes about as long.

## Your loom's shed
`--shed rising` says that your pedals raise their shafts, as on a jack loom, and `--shed sinking` that
they sink them. The draft is then tied up so that you weave it face up. Without the option, it keeps
its own shed. This twill's four pedals sink shafts 1, 2, 3 and 4 in turn.

    $ out/loomfit examples/twill.wif fitted --shafts 4 --pedals 6 --shed rising
    Fitted from 4 shafts to 4 shafts and 4 pedals.
    Changed from a sinking shed to a rising shed.
    The cloth is 12 ends by 8 picks, and its repeat is 4 ends by 4 picks.
    The longest warp float is 3.
    The longest weft float is 3.
    Wrote fitted/twill-fitted.wif and fitted/twill-threading.txt.

It keeps its threading and treadling, and the sheet's tie-up is:

    Pedal  Raises shafts
        1  2 3 4
        2  1 3 4
        3  1 2 4
        4  1 2 3

With the other shed, each pick has to move just the ends that it left alone. That can take more of
your loom, and the draft is refused if it then won't fit.
- **Blank ends take a shaft,** which every pick moves, so that they stay on the same side of the cloth.
  That goes for empty dents and floating selvedges too, which are then warned of as never tied down.
  Likewise a blank pick has to move every end. They all still count as blanks when floats are measured.
- An end that always moved becomes blank and gets no shaft, and a pick that moved every end becomes
  blank and gets no pedal. So a float that they held may be given as longer than without the option.
- Ends on several shafts will usually need a shaft for each way that they move.
- A treadling for two feet may need more pedals, or come out as a different treadling.

## Names that are ignored
A misspelled name isn't guessed at. The draft is fitted without it, and a run that succeeds names each
one on standard error, in the file's order and spelling.

    Warning: ignored RisingShed in [WEAVING].
    Warning: ignored [WARP COLOURS].

These are the names that are checked. The case of letters doesn't matter.
- **Sections.** Any but these is named, unless it's private or [CONTENTS] switches it off:
  - WIF, CONTENTS, TEXT, NOTES, COLOR PALETTE and COLOR TABLE
  - WEAVING, WARP, WEFT, THREADING, TIEUP, TREADLING and LIFTPLAN
  - WARP or WEFT, followed by COLORS, SYMBOLS, SYMBOL PALETTE, SYMBOL TABLE, SPACING, SPACING ZOOM,
    THICKNESS or THICKNESS ZOOM
- **Keys in [WEAVING].** Any but Shafts, Treadles and Rising Shed is named.
- **Keys in [WARP] and [WEFT].** Any but Threads, Color, Units, Spacing, Thickness, Spacing Zoom,
  Thickness Zoom, Symbol and Symbol Number is named.

The keys of other sections aren't checked, so a misspelled Title or Range gets no warning.

## What could surprise you
- **It replaces files without asking.** Fitting tweed.wif replaces any tweed-fitted.wif and
  tweed-threading.txt in the folder, even another pattern's, or one that you edited.
- **The repeat ignores thickness and spacing,** and the sheet doesn't show them. If [WARP THICKNESS],
  [WARP SPACING] or the ZOOM section of either has any entry, the summary ends with "Some ends have
  their own thickness or spacing, which only the fitted draft shows." Likewise for the weft's picks.
- **Floats are measured on the shortest repeat,** or between the edges where there are borders, and
  not where the whole draft meets itself. Pedals 1 1 1 1 2 1 1 1 1 2 1 1 1 1 repeat after 5 picks,
  with a float of 4. If you weave all 14 twice over, you get a float of 8 at the join, with no warning.
- **`--borders` looks for only one body each way,** so a sampler of many patterns may get none. And
  a border is shortened only if all of it repeats, so a floating selvedge may keep it at full length.
- **An end that never moves gets no shaft,** even if you have some to spare. If it's a real thread,
  it will then lie in the middle of the shed.
- **Only shafts that always move together are combined.** A draft that "needs 4 shafts" might go on 3
  with another threading and long-eyed heddles.
- **The search for a two-footed tie-up may give up,** on looms with more than about ten pedals. It
  says so, and isn't tried again. A draft that's refused with `--pedals 14` may fit with 12.
- **A file that's cut short in its last section gets no warning of its own.** A cut in [WEFT COLORS]
  gives the later picks the usual color.
- **Reading is strict.** Free text, or a repeated key or section, gets a draft refused, except in a
  [PRIVATE ...] section. So does a shade, as in `Color=1,74,56,42`, that isn't the color table's, or
  a liftplan and a treadling that both move shafts and weave different cloth.
- **A private section's bytes still count toward the file's encoding and size,** though it's skipped.
  A byte there that isn't UTF-8 has the whole file read as Windows-1252, which garbles the accents in
  a UTF-8 title or note. Its bytes also count toward the limit of one thread for each byte of the file.
- **A section that [CONTENTS] doesn't list still counts,** with no warning.
- **A line that starts with `[...]` begins a new section.** So `[see over]` in [NOTES] drops the later
  notes, and is named as ignored.

## How sure it is
**Checked on every run.** Before it's saved, the new draft is read back. It must have the same
thread on top and the same colors at every crossing, and need no more shafts, pedals or feet than
you gave. It's proved that this check accepts exactly such drafts. The draft must also have the shed
that you gave, or else its own. It's proved that nothing is saved until it has passed both.

**Proved.** These start from the drafts as they were read, so none of them shows that reading is right.
And most are about what's worked out. The wording of the summary and the sheet, and any number in them
that isn't named here, are only tested.
- The saved draft is a checked fit of the file that you named, to the loom that you gave. The sheet
  and the summary come from that same fit, with your `--max-float` and `--borders`.
- The repeat, woven over and over, gives every end and pick of the fitted draft. No shorter one that
  comes twice in full does.
- With `--borders`, the body is the longest stretch with a repeat, or the first if there's a tie. There
  are borders just when the body is more than half of the threads, but not all of them. Border, body
  and border, each woven from its own repeat, give every thread in order.
- An end is a floating selvedge just when it's the first or last, it's in a border, and the fitted
  draft never moves it.
- No loose length, on either side of the cloth, is longer than the float that's measured for its
  thread. That holds over the repeat's edge, through a border's join, and past blanks, whether they're
  threads or gaps. If the shed was changed, a thread is blank if it's blank in either draft.
- Nor is a float measured longer than the thread's longest. But that it stops at the cloth's edge,
  where there are borders, is only tested.
- Every run that succeeds prints the summary. It gives the longest warp float and the longest weft
  float, among the threads that are ever tied down.
- The summary has a warning just when a thread, other than a floating selvedge, floats too far or is
  never tied down. The warning says how many do, in the repeat or, where there are borders, in the
  whole cloth.
- The sheet has the summary too, and a line for each of those threads, with its float's length. It may
  leave out a body's later repeats, whose floats are the same as in its first.
- Every run that succeeds prints a warning for each section or key that was found to be ignored.
  Finding them is only tested.
- Heddles are counted on every shaft that an end is on.
- No file is replaced or removed until the system has said that it isn't the draft being read. That
  doesn't cover another program moving files at the same moment.
- The old sheet is removed first, then the draft is saved, and then the new sheet. A run that succeeds
  has saved both.

**Only tested.**
- Reading WIF, which the check relies on for both drafts. Generated drafts are written in many ways
  and have to read as they were meant. A script also weaves the input and the output with a separate
  reader. Both cover default colors, ends on several shafts or none, and several pedals at once. No
  files from other weaving programs have been tried.
- That private sections and shades don't change the cloth, and which of a treadling and a liftplan
  is used. That an unused tie-up and treadling don't change a liftplan's cloth.
- That a file which was cut short is refused, if its [CONTENTS] lists a section of the cloth that was
  lost. A cut in the last such section, or after it, can go unnoticed.
- That the title, notes, symbols, spacing and thickness are kept.
- That the summary and the sheet tell of threads with their own thickness or spacing.
- Which sections and keys count as ignored, and the order and spelling of their warnings.
- That a draft is refused only if its combined shafts are too many, or no tie-up weaves it on them.
  Refusals for pedals are compared with trying every tie-up, on four shafts. That leaves out a search
  that gives up.
- The sheet's tie-up, threading, treadling and colors. A test follows them as a weaver would, on
  generated drafts with and without borders, and has to get the fitted draft. That includes whether it
  says "Raises shafts" or "Sinks shafts".
- That `--borders` changes neither the fitted draft nor any refusal.
- That `--shed` changes nothing if the draft has that shed already.
- That the summary's second line tells of a change of shed, and which way, just when there was one.
- That the sheet lists no other floats than the long ones, and the side and the place that it gives.
- The other messages, the files' names, the exit codes, and the defaults of two feet and a
  float of 7.
- That a crash, or two runs at once, can't leave a sheet beside the wrong draft.

NOTES.md has the choices that were made where SPEC.md is silent.
