// What a run says of threads that have their own thickness or spacing.
import server/scenarios
import /src/main { fitted, run_on, saved_sheet, sent_twill, sent_twill_summary, with_tool, wrote }

const uneven_ends =
  "Some ends have their own thickness or spacing, which only the fitted draft shows.\n"

const uneven_picks =
  "Some picks have their own thickness or spacing, which only the fitted draft shows.\n"

test "cords and spaced picks are told of at the summary's end, and on the sheet" with scenarios {
  with_tool(() => {
    file = sent_twill() + "[WEFT SPACING]\n4=0.2\n[WARP THICKNESS]\n1=0.5\n7=0.5\n"
    summary = """
      Fitted from 4 shafts to 4 shafts and 4 pedals.
      The cloth is 12 ends by 8 picks, and its repeat is 4 ends by 4 picks.
      The longest warp float is 3.
      Warning: 4 ends in each repeat float further than 2.
      The longest weft float is 3.
      Warning: 4 picks in each repeat float further than 2.
      {uneven_ends}{uneven_picks}
      """

    expect run_on(file, "--max-float 2") == fitted(summary)

    sheet = saved_sheet()
    expect sheet.starts_with("sent\n{summary}\n") and sheet.contains("Thread these 4 ends 3 times.")
  })
}

test "the usual thickness isn't told of, nor a section that's empty or switched off"
    with scenarios {
  with_tool(() => {
    file = "[CONTENTS]\nWARP THICKNESS=false\n"
      + sent_twill().replace("Color=1", "Color=1\nUnits=Centimeters\nSpacing=0.14\nThickness=0.1")
      + "[WARP THICKNESS]\n1=0.5\n[WARP SPACING]\n[WEFT THICKNESS ZOOM]\n3=2\n"
    expect run_on(file) == fitted(sent_twill_summary + uneven_picks)
  })
}

type Sizes = missing | empty | switched_off | given

test "the summary and the sheet tell of a side just when it has sizes of its own" (
  warp: [Sizes; 4],
  weft: [Sizes; 4],
) with scenarios {
  with_tool(() => {
    var contents = "[CONTENTS]\n", sections = "", lines = ""
    for (side, sizes, line) in [("Warp", warp, uneven_ends), ("Weft", weft, uneven_picks)] {
      for at, kind in ["Thickness", "Spacing", "Thickness Zoom", "Spacing Zoom"] {
        if sizes[at] == :missing { continue }
        if sizes[at] == :switched_off { contents.add("{side} {kind}=no\n") }
        sections.add("[{side} {kind}]\n{if sizes[at] == :empty { "" } else { "2=3\n" }}")
      }

      if sizes.has(:given) { lines.add(line) }
    }

    // Neither symbols nor the usual values count.
    file = sent_twill().replace("Color=", "Spacing=2\nThickness Zoom=2\nColor=")
      + "[WARP SYMBOLS]\n1=1\n[WEFT SYMBOLS]\n1=1\n"
    options = each("", "--borders --shed rising --max-float 1")
    even = run_on(file, options).stdout.trim_suffix(wrote())
    even_sheet = saved_sheet()
    expect even_sheet.starts_with("sent\n{even}") and not even_sheet.contains("thickness")

    expect run_on(contents + file + sections, options) == fitted(even + lines)
    expect saved_sheet() == even_sheet.replace(even, even + lines)
  })
}

test "each of the eight sections is enough, whatever its entry is" with scenarios {
  with_tool(() => {
    (side, line) = each(("WARP", uneven_ends), ("WEFT", uneven_picks))
    kind = each("THICKNESS", "SPACING", "THICKNESS ZOOM", "SPACING ZOOM")
    expect run_on(sent_twill() + "[{side} {kind}]\n{each("1=2", "1=", "99=0")}\n")
      == fitted(sent_twill_summary + line)
  })
}
