# Reviews

## 2027-01-09, at 912ffbb

### Tried, on the built program
- 5,000 random small drafts against a separate model, with mixes of `--shed`, `--borders`, `--feet` and
  `--max-float`. They had liftplans, blanks, and ends on several shafts. The cloth, repeat, bodies,
  floats, sheet and refusals all agreed, and 196 refusals for pedals held up against every tie-up.
- Skeleton tie-ups on up to 24 shafts, 4,000 ends by 4,000 picks, and 1,320 shafts. None took 3 s.
- Encodings and line ends, notes that look like headings, a draft twice in one file, files cut short,
  the largest numbers, odd file names, links, pipes, 12 runs at once, and refitting a fitted draft.

### Bug: an unused treadling adds blank picks, if there's no tie-up and no `Threads`
Run `loomfit tabby.wif fitted --shafts 4 --pedals 6` on this file:

    [WIF]
    [WEAVING]
    Shafts=2
    Treadles=2
    [THREADING]
    1=1
    2=2
    [LIFTPLAN]
    1=1
    2=2
    [TREADLING]
    1=0
    2=0
    3=0
    4=0

- **Right:** plain weave, 2 ends by 2 picks, with no warning. NOTES.md says that where only one of a
  treadling and a liftplan moves a shaft, "With no `Threads`, it alone says how many picks there are."
  The program does give this answer if `[TIEUP]` and `1=0` are added to the file.
- **Seen:** it exits with 0 and writes a draft of 2 ends by 4 picks, whose last two picks are blank.
  It gives a repeat of 4 picks and a warp float of 3, and warns of 2 picks that are never tied down.
  An empty `[TIEUP]` does the same.

### For the owner to decide
README.md or NOTES.md allows each of these, but they could hurt a weaver.
1. **A cut in the last section can change the colors unnoticed.** Give examples/twill.wif a last section
   [WEFT COLORS] that makes picks 5 to 8 dark, and cut it after pick 4. The stripe is lost with no
   warning. Cut its treadling after pick 6, and `--shed rising` ties a fifth pedal to every shaft for
   the two lost picks, which are only warned of as never tied down.
2. **A heading can take in or drop the wrong lines, with no warning.** `[WARP COLORS]` and `1=2` inside
   a private section recolor the twill's first end, though [CONTENTS] doesn't list that section. A line
   `[see over]` in [NOTES] drops the later notes.
3. **`--shed` can lose a warning.** A first end on a shaft that every pick raises may be a slip in the
   tie-up, and with `--borders` it's warned of as never tied down. Add `--shed sinking`, and it loses
   its shaft and its warning, and is called a floating selvedge.
4. **A draft whose shed was changed forgets its blanks.** Thread 1 1 1 1 0 1 1 1 1 2 twice, lift shafts
   1 and 2 in turn, and fit it with `--shed sinking`. Both picks are warned of, with floats of 9. Fit
   that fitted draft again, and only one is, since the empty dent is now on a shaft and seems to tie
   the other down. This bears on the open question in NOTES.md.
5. **Floats where the whole draft meets itself get no warning.** README.md's 14 picks are given a float
   of 4, and have one of 8 if the draft is woven twice over.
6. **The search for a tie-up gives up on some easy drafts.** A liftplan of all 120 pairs of 16 shafts
   is refused with `--shafts 16 --pedals 16`, though a pedal for each shaft weaves it. The message does
   say that the search gave up.

## 2027-01-09, at 4e5355b

### Tried, on the built program
None of these gave a new wrong cloth. The bug above is still there.
- All 750 mixes of a tie-up, a treadling and a liftplan that are missing, empty, zeros or real, with and
  without `Threads` and `Treadles`. Also 8,000 damaged copies of the examples, with no panic or exit 4.
- 500 searches for a tie-up, on 6 to 40 shafts and 6 to 16 pedals. None took 6 s, none gave up below 12
  pedals, and none that was built from a known tie-up was called impossible.
- Liftplans of 10,000 by 10,000 with no repeat (11 s at most), 200,000 picks, and files of up to 40 MB.
- Odd options and folders, a link or a folder in an output's place, and a draft replaced during a run.
  In 400 runs that were signaled at random, no sheet was left beside a draft for the other shed.

### Bug: a liftplan is refused for its unused treadling, if there's no `Treadles`
Run `loomfit tabby.wif fitted --shafts 4 --pedals 6` on this file:

    [WIF]
    [WEAVING]
    Shafts=2
    [THREADING]
    1=1
    2=2
    [LIFTPLAN]
    1=1
    2=2
    [TIEUP]
    1=0
    [TREADLING]
    1=0
    2=0

- **Right:** plain weave, 2 ends by 2 picks. NOTES.md says "If a file has both, and only one moves a shaft
  in any pick, that one is used", and this file names no pedal at all. The program does fit it with
  `Treadles=0`, or without its last two sections.
- **Seen:** it exits with 2, and says "[WEAVING] has no Treadles".

### Bug: refusing a file with a lot of free text takes minutes
This needs an unusual file, such as a draft with a photograph pasted into it. Add to examples/twill.wif
the line `[BITMAP IMAGE]`, and then `base64.encodebytes(bytes(12_000_000))`, which has 76 letters to a line.
- **Right:** the same refusal in a second or so, since the first bad line is all that it reports. The
  same file is fitted in 0.2 s if the heading is `[PRIVATE BITMAP IMAGE]`.
- **Seen:** it prints nothing for over 3 minutes, and then says "line 72 is neither a [section] nor
  a key=value". A picture of 2 MB takes 3 s, one of 4 MB 12 s, and one of 8 MB 63 s.

### For the owner to decide
README.md or NOTES.md allows each of these too.

7. **The sheet and the repeat ignore thickness and spacing.** Make the twill's ends 1 and 7 thick cords,
   by [WARP THICKNESS] and [WARP SPACING]. The pattern is then 12 ends wide, but the sheet says "Thread
   these 4 ends 3 times", with no word of the cords. Only the fitted draft has them.
8. **A misspelled name is ignored with no warning.** With `RisingShed=false` in the twill, `--shed rising`
   keeps the sinking tie-up under "Raises shafts", so it's woven face down. A stripe in [WARP COLOURS] is
   dropped, even if [CONTENTS] lists that section.
9. **Another draft that was sent can be overwritten.** If a folder has tweed.wif and a different pattern
   called tweed-fitted.wif, fitting the first into that folder destroys the second. It only says "Wrote".
10. **A refusal leaves the sheet for the other shed in place.** Fit a sinking four-shaft twill that has
    floating selvedges, and then again with `--shed rising`. That's refused for needing 5 shafts, and
    doesn't say that the folder still has the earlier sheet, which sinks its shafts.
11. **A private section can still matter.** Two lines `[1, 2]` in one, as in a JSON list, get the draft
    refused. One Windows-1252 byte in one turns the title "Clò Mòr" into "ClÃ² MÃ²r" in both outputs.
