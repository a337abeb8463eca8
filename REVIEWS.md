# Reviews

## 2027-01-09, at 912ffbb

### Tried, on the built program
- 5,000 random small drafts against a separate model, with mixes of `--shed`, `--borders`, `--feet` and
  `--max-float`. They had liftplans, blanks, and ends on several shafts. The cloth, repeat, bodies,
  floats, sheet and refusals all agreed, and 196 refusals for pedals held up against every tie-up.
- Skeleton tie-ups on up to 24 shafts, 4,000 ends by 4,000 picks, and 1,320 shafts. None took 3 s.
- Encodings and line ends, notes that look like headings, a draft twice in one file, files cut short,
  the largest numbers, odd file names, links, pipes, 12 runs at once, and refitting a fitted draft.

### Bug: an unused treadling adds blank picks, if there's no tie-up and no `Threads`
Run `loomfit tabby.wif fitted --shafts 4 --pedals 6` on this file:

    [WIF]
    [WEAVING]
    Shafts=2
    Treadles=2
    [THREADING]
    1=1
    2=2
    [LIFTPLAN]
    1=1
    2=2
    [TREADLING]
    1=0
    2=0
    3=0
    4=0

- **Right:** plain weave, 2 ends by 2 picks, with no warning. NOTES.md says that where only one of a
  treadling and a liftplan moves a shaft, "With no `Threads`, it alone says how many picks there are."
  The program does give this answer if `[TIEUP]` and `1=0` are added to the file.
- **Seen:** it exits with 0 and writes a draft of 2 ends by 4 picks, whose last two picks are blank.
  It gives a repeat of 4 picks and a warp float of 3, and warns of 2 picks that are never tied down.
  An empty `[TIEUP]` does the same.

### For the owner to decide
README.md or NOTES.md allows each of these, but they could hurt a weaver.
1. **A cut in the last section can change the colors unnoticed.** Give examples/twill.wif a last section
   [WEFT COLORS] that makes picks 5 to 8 dark, and cut it after pick 4. The stripe is lost with no
   warning. Cut its treadling after pick 6, and `--shed rising` ties a fifth pedal to every shaft for
   the two lost picks, which are only warned of as never tied down.
2. **A heading can take in or drop the wrong lines, with no warning.** `[WARP COLORS]` and `1=2` inside
   a private section recolor the twill's first end, though [CONTENTS] doesn't list that section. A line
   `[see over]` in [NOTES] drops the later notes.
3. **`--shed` can lose a warning.** A first end on a shaft that every pick raises may be a slip in the
   tie-up, and with `--borders` it's warned of as never tied down. Add `--shed sinking`, and it loses
   its shaft and its warning, and is called a floating selvedge.
4. **A draft whose shed was changed forgets its blanks.** Thread 1 1 1 1 0 1 1 1 1 2 twice, lift shafts
   1 and 2 in turn, and fit it with `--shed sinking`. Both picks are warned of, with floats of 9. Fit
   that fitted draft again, and only one is, since the empty dent is now on a shaft and seems to tie
   the other down. This bears on the open question in NOTES.md.
5. **Floats where the whole draft meets itself get no warning.** README.md's 14 picks are given a float
   of 4, and have one of 8 if the draft is woven twice over.
6. **The search for a tie-up gives up on some easy drafts.** A liftplan of all 120 pairs of 16 shafts
   is refused with `--shafts 16 --pedals 16`, though a pedal for each shaft weaves it. The message does
   say that the search gave up.
