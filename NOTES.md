# Notes

## Rules that must always hold
1. The fitted draft is my cloth: read back, it has the same thread on top and the same colors at
   every crossing.
2. I'm never handed a draft that needs more shafts, pedals or feet than I have, nor a draft or a sheet
   for another shed than the one that I gave.
3. A loose thread is never reported shorter than it is: over the repeat's edge, in a border or a body,
   across a join, or past a blank of the sent or the fitted draft, whether that's a thread or a gap.
4. The sheet tells me to weave the draft that's beside it. Its repeat, or its border, body and border,
   make every end and pick of that draft, in order and in its color.
5. The draft that I was sent is never overwritten, and a draft that won't fit writes nothing.
6. A draft is the same cloth with or without its private sections, the shades after its colors'
   numbers, or an unused tie-up and treadling beside its liftplan.
7. `--borders` changes neither the fitted draft nor any refusal. `--shed` changes no file and no message
   if the draft has that shed already.
8. A section that's ignored is always named, unless it's private or switched off.

## Reading a draft
- A file is UTF-16 if it has that byte-order mark, or else UTF-8 if it can be, or else Windows-1252.
- Reading stops at the first line that's free text or an exact repeat, and gives its number in the file.
- A section is private if its name begins with PRIVATE, in any case, and no letter or digit comes next.
  It's switched off if [CONTENTS] says false for it.
- A file is refused as cut short if [CONTENTS] lists a section that it lacks, and that section bears
  on the crossings or the colors.
- Ignored names come in the file's order and spelling, without the spaces around them, and with control
  characters replaced. The keys of an ignored or switched-off section aren't named.
- With no `Rising Shed`, the shed rises. With no `Threads`, they run to the last that's listed.
- An end on several shafts moves with any of them, and one on no shaft never moves.
- A shaft, pedal, end or pick beyond the file's own count is refused, and so is a count of threads
  that's larger than the file's size in bytes, private sections included. Beyond the count, a thread's
  color is ignored, and so is a line whose value is empty or 0.
- Colors are told apart by their numbers, and needn't be in the color table. A number may be followed
  by its shade, as in `Color=1,74,56,42`, which is refused unless the table gives that color the same one.

## Treadlings and liftplans
- One that has no lines counts as missing, and a treadling with no tie-up moves no shaft.
- If only one of them moves a shaft, that one is used, and with no `Threads` it alone counts the picks.
  If both do and they weave different cloth, the file is refused at the first pick that differs.
- Where only the liftplan moves a shaft, the file needs no `Treadles`. An unused tie-up and treadling
  that both have lines are refused for a bad number, or one beyond a count that the file gives.
- With no `Threads`, an unused liftplan can get a file refused in two ways: by a line of 0 that's numbered
  past the file's size in bytes, or by a bad color for a pick that only it lists.

## Fitting
- A draft is refused if no end moves with its own shed, or none would with the loom's.
- An end is left on several shafts only if the loom hasn't enough to put each end on one, and only if
  that threading weaves the cloth with the loom's shed.
- Picks that move the same ends are treadled alike, and a pick that moves nothing has no pedal.
- If pedals run short, the draft's own are tried in pairs, and then a search of a fixed number of steps
  looks for others. With the other shed, its own are tried only if they can be retied for its whole
  treadling, so a treadling for two feet may come out differently.
- Shafts and pedals keep their old order, as far as they can.
- With the other shed, the ends that never moved share a shaft that every pick moves, and a pick that
  moved nothing moves every end. That shaft or pedal comes last if they had none, and its old shafts are
  given as "none". An end that always moved gets no shaft, and a pick that moved every end gets no pedal.

## Repeats, borders and floats
- Repeats and bodies are found among the fitted ends and among the picks separately, colors included.
  The last repeat may be cut short. If nothing comes twice in full, the repeat is all of the threads.
- Of equally long bodies the first is taken, and either border may be empty. A direction with no
  borders is treated as it is without `--borders`.
- A float runs from one thread that ties it down to the next. A blank ties nothing down, and counts in
  the float's length. Each thread is reported once, with the first of its longest floats.
- A blank is never tied down, and nor is a thread that lies on one side of all those that aren't blank.
  It has no length, and the sheet says that it lies over or under "every" thread. Where it crosses
  nothing but blanks, the sheet has the warp on top.
- After a change of shed, a thread is blank if it's blank in either draft. But only an end with no shaft
  in the fitted draft can be a floating selvedge, so one that was given a shaft is warned of.
- Where the ends have borders, each pick is measured from edge to edge, so one that only a border ties
  down has a length. The ends' warning then counts all of them, and says "in the cloth". Likewise where
  the picks have borders.

## What's written
- The fitted draft is UTF-8 and always has a tie-up and a treadling. It keeps the title, notes, colors,
  shades, symbols, spacing, thickness and any unknown key of [WARP] or [WEFT] as they were written, and
  drops private and unknown sections.
- The summary's second line tells of any change of shed, ahead of those on feet and heddles.
- The summary ends with "Some ends have their own ...", or "Some picks", if any thickness or spacing
  section of that side has a line, even one that's blank, gives the usual value or is past the last thread.
- The sheet is headed by the draft's title, or else by its file's name, and then has the summary.
- With borders, the sheet gives each part that isn't empty, shortened to its own repeat, under a line
  such as "Ends 9 to 680" or "Ends 1 to 1". Threads have their numbers in the whole cloth, with commas
  only in the summary.
- With borders, the heading of the sheet's long floats names them. If it lists any of the body's, it says
  that they come again in every repeat.
- A run that's cut short may leave a draft with no sheet. The guard on the draft that was sent doesn't
  cover another program moving files during the save.
