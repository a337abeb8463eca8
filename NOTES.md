# Notes

## Rules that must always hold
1. The fitted draft is my cloth: read back, it has the same thread on top and the same colors at
   every crossing.
2. I'm never handed a draft that needs more shafts or pedals than my loom has, or more feet than I
   have.
3. A loose thread is never reported shorter than it is, even where it runs over the edge of the
   repeat, and whether a blank is a thread or a gap. With `--borders`, that holds in a border, in the
   body and across a join. With `--shed`, it holds for the blanks of both drafts, sent and fitted.
4. Weaving the repeat over and over gives the whole pattern. Where there are borders, then border,
   body and border, followed as the sheet gives them, make every end and pick of the fitted draft, in
   order and in its color.
5. The threading sheet tells me to weave the draft that's beside it.
6. The draft that I was sent is never overwritten, and a draft that won't fit writes nothing.
7. A draft is the same cloth with or without its private sections, and with or without shades after
   its colors' numbers.
8. The fitted draft is the same file with and without `--borders`, and so is any refusal.
9. With `--shed`, I'm never handed a draft or a sheet for the other shed.
10. If the draft has that shed already, `--shed` changes no file and no message.
11. A section that's ignored is always named, unless it's private or switched off.
12. An unused tie-up and treadling never change the cloth of a liftplan.

## Reading a draft
- A file is UTF-16 if it has that byte-order mark, or else UTF-8 if it can be, or else Windows-1252.
- A section counts unless [CONTENTS] says false for it, even if it isn't listed there. Outside private
  sections, a repeated section or key is refused, and so is free text. Reading stops at the first
  line that's free text or an exact repeat, and names it.
- A section is private if its name begins with PRIVATE, in any case, and no letter or digit comes
  next. It's skipped unread up to the next heading, and may come twice. Line numbers in messages are
  those of the file. Its bytes still count toward the file's encoding and size.
- Any line that starts with `[...]` is a heading, so it ends the notes or a private section.
- An ignored name is given without the spaces around it, and with its control characters replaced.
  The keys of an ignored or switched-off section aren't named. A tie-up, a treadling or a liftplan is
  never named, even if it's unused. An unknown key in [WARP] or [WEFT] is named, but is still copied
  to the fitted draft.
- A file is refused as cut short if [CONTENTS] lists a section that it lacks, and that section bears
  on the crossings or the colors. A cut in the last section gets no warning of its own, since WIF has
  no end mark and lets lines be left out.
- With no `Rising Shed`, the shed rises. With no `Threads`, they run to the last that's listed.
- An end on several shafts moves with any of them, and one on no shaft never moves.
- A shaft, pedal, end or pick beyond the file's own count is refused, and so is a count of threads
  that's larger than the file's size in bytes. Beyond the count, a thread's color is ignored, and so
  is a line whose value is empty or 0.
- A treadling or a liftplan that has no lines counts as missing. If a file has both, and only one
  moves a shaft in any pick, that one is used. With no `Threads`, it alone says how many picks there
  are. If both move shafts and they weave different cloth, the file is refused, and the message names
  the first pick that differs. A treadling with no tie-up moves no shaft.
- An unused liftplan adds no picks, but with no `Threads` it can get a file refused in two ways: by a
  line of 0 that's numbered past the file's size in bytes, or by a bad color for a pick that only it lists.
- Where only the liftplan moves a shaft, the file needs no `Treadles`. An unused tie-up and treadling
  that both have lines are still refused for a bad number, or one beyond a count that the file gives.
- Colors are told apart by their numbers, and needn't be in the color table.
- In [WARP], [WEFT], [WARP COLORS] and [WEFT COLORS], a color's number may be followed by its red,
  green and blue, as in `Color=1,74,56,42`. The draft is refused unless the color table gives that
  color the same three numbers. The fitted draft keeps the line as it was written.

## Fitting
- The shed is the one that `--shed` gives, or else the draft's own.
- An end that never moves is put on no shaft, even if some are spare. A pick that moves nothing has
  no pedal.
- Only shafts that always move together are combined. An end is left on several shafts only if the
  loom hasn't enough to put each end on one. Another such threading might need fewer shafts or pedals,
  or repeat sooner, but none is looked for.
- Picks that move the same ends are treadled alike, even if the draft moved them by different shafts.
- Each pick gets one pedal if there are enough. Otherwise it may take two, unless the weaver asks for
  one foot. The draft's own pedals are tried in pairs, and then a search looks for others. It stops
  after a fixed number of steps, says if it did, and isn't tried again with fewer pedals.
- Shafts and pedals keep their old order, as far as they can.
- A draft in which no end ever moves is refused.
- The fitted draft is UTF-8 and always has a tie-up and a treadling. It keeps the title, notes,
  colors, symbols, spacing and thickness, and drops private and unknown sections.

## Changing the shed
- Each pick moves just the ends that it left alone. Shafts, pedals and feet are counted after that, so
  a draft may need more or fewer than with its own shed.
- Every crossing has to stay the same, so blanks take a shaft or a pedal. A four-shaft towel with
  floating selvedges needs five shafts.
- Ends that never moved share a shaft that every pick moves, and picks that moved nothing now move
  every end. That shaft or pedal comes last if they had none, and its old shafts are given as "none".
  An end that always moved gets no shaft, and a pick that moved every end gets no pedal.
- The draft's own pedals are tried in pairs only if they can be retied to weave its whole treadling.
- Ends stay on several shafts only if that threading can weave the cloth with the new shed too.
- A draft in which no end ever moves is still refused, and so is one in which none would.
- A thread is blank if it's blank in either draft, sent or fitted. But only an end with no shaft in the
  fitted draft can be a floating selvedge. One that was given a shaft is warned of as never tied down.
- A thread that crosses nothing but blanks is never tied down, and the sheet has the warp on top.
- The summary's second line says that the shed was changed, ahead of those on feet and heddles.

## Repeats and floats
- The repeat is the shortest run of fitted ends, or of picks, with their colors, that makes the
  whole draft. It has to come twice in full, and may then be cut short. Otherwise it's the whole
  draft.
- Any line of a thickness or spacing section gets the summary's "Some ends have their own ...", or
  "Some picks", even one that's blank, gives the usual value or is past the last thread.
- Floats are measured on both sides of the cloth. In a direction with no borders, that's as if the
  repeat went on forever, and not where the whole draft meets itself. Each thread is reported once,
  with its longest float, or the first if there's a tie.
- A long float gets a warning, and doesn't stop the draft from being written.
- An end is blank if no pick moves it, and a pick is blank if it moves no end. A blank ties nothing
  down, in either shed. A float runs from one thread that ties it down to the next, and every blank
  between those two counts in its length.
- A thread that lies on the same side of all the threads that aren't blank is never tied down, and so
  is a blank itself. Such a thread is always too long. It has no length, so it's in the warning and
  not in "The longest warp float is ...". The sheet says that it lies over or under "every" thread,
  leaving the blanks aside.

## Borders
These apply with `--borders`, to the fitted ends and to the picks separately.
- The body is the longest stretch that has a repeat, or the first of equally long ones. The threads
  before and after it are its borders, and either may be empty. There are no borders if the body is
  all of the threads, or if no such stretch has more than half of them.
- The summary gives the body's repeat, then where each body runs, and then the floating selvedges.
  Those threads' numbers have commas in the summary, and none in the rest of the sheet.
- A floating selvedge is a blank end that's the cloth's first or last, and is in a border. It's left
  out of the warning and the sheet's list of floats, and is otherwise a blank like any other.
- Where the ends have borders, each pick is measured across the whole cloth, and a float stops at the
  cloth's edge. Likewise each end, where the picks have borders. A thread that only a border ties
  down has a length, and one that nothing ties down still has none.
- Where the ends have borders, their warning counts all the cloth's ends, and says "in the cloth".
  Likewise for picks.
- The sheet gives each part that isn't empty, shortened to its own repeat, under a line such as
  "Ends 9 to 680", or "Ends 1 to 1" for a single thread. Threads have their numbers in the whole cloth.
- The sheet's list of long floats has every thread of the borders, and the body's first repeat. If it
  lists any of the body's, it says that they come again in every repeat. Where there are borders, its
  heading names them too.

## Writing
- A run replaces any files that have its outputs' names, whoever wrote them. If it's cut short, it may
  leave a draft with no sheet. A refused draft leaves the earlier files as they were.
- The sheet is headed by the draft's title, or else by its file's name.
