// Helpers that run the real main on a simulated machine, with the real configparser. The tests of
// whole runs are in runs/, by subject. Those here are of exit codes and the outputs' names.
import server/scenarios { CommandResult, read_file, run_command, write_file }
import ./draft { Draft }
import ./ini { Ini }
import ./samples { draft_of, file_of, twill_file }

pub fn wide_twill() -> Text {
  file_of(draft_of("1 2 3 4 5 6 7 8", "1256 2367 3478 1458", "1 2 3 4"))
}

pub fn with_tool(scene: fn()) {
  files = [
    ("in/wide.WIF", wide_twill().bytes),
    ("twill.wif", twill_file.bytes),
    ("other/wide.wif", twill_file.bytes),
    ("letter.txt", "Dear Morag,\n".bytes),
  ]

  scenarios.run(main, autostart: false, files: files, scene)
}

pub fn refused(exit_code: Int, message: Str) -> CommandResult {
  CommandResult { exit_code, stderr: "loomfit: {message}\n" }
}

pub fn wrote(stem: Str = "out/sent") -> Text {
  "Wrote {stem}-fitted.wif and {stem}-threading.txt.\n"
}

// A run of `run_on` that succeeds, and prints this summary.
pub fn fitted(summary: Str, stderr: Str = "") -> CommandResult {
  CommandResult { stdout: summary + wrote(), stderr }
}

pub fn run_on(file: Str, options: Str = "", shafts: Int = 4, pedals: Int = 6) -> CommandResult {
  write_file("sent.wif", file)
  run_command("sent.wif out --shafts {shafts} --pedals {pedals} {options}")
}

pub fn saved_draft(stem: Str = "out/sent") -> Draft {
  read_wif(read_file("{stem}-fitted.wif") else "").draft
}

pub fn saved_sheet(stem: Str = "out/sent") -> Text { read_file("{stem}-threading.txt") else "" }

pub fn outputs(stem: Str = "out/sent") -> (Text?, Text?) {
  (read_file("{stem}-fitted.wif"), read_file("{stem}-threading.txt"))
}

// Gives each side a color, from a table that has a third to spare.
pub fn dyed_file(draft: Draft) -> Text {
  "[WARP]\nThreads={draft.ends.size}\nColor=1\n[WEFT]\nThreads={draft.picks.size}\nColor=2\n"
    + "[COLOR PALETTE]\nEntries=3\nRange=0,255\n[COLOR TABLE]\n1=0,0,0\n2=255,255,255\n3=90,60,30\n"
    + file_of(draft).cut_text("[WARP COLORS]").0
}

pub fn sinking_twill() -> Draft {
  draft_of("1 2 3 4 ".repeat(3), "1 2 3 4", "1 2 3 4 ".repeat(2), :sinking)
}

pub fn sent_twill() -> Text { dyed_file(sinking_twill()) }

pub const sent_twill_summary = """
  Fitted from 4 shafts to 4 shafts and 4 pedals.
  The cloth is 12 ends by 8 picks, and its repeat is 4 ends by 4 picks.
  The longest warp float is 3.
  The longest weft float is 3.

  """

test "bad input exits with 2, and a failed write with 3" with scenarios {
  with_tool(() => {
    expect run_command("gone.wif out --shafts 4 --pedals 6")
      == refused(2, "gone.wif: no such file or folder")
    expect run_command("letter.txt out --shafts 4 --pedals 6")
      == refused(2, "letter.txt can't be read as a draft: line 1 comes before any [section]")
    expect run_command("twill.wif out --shafts 0 --pedals 6").exit_code == 2
    expect run_command("twill.wif out --shafts 4 --pedals 6 --feet 3").exit_code == 2
    expect run_command("twill.wif letter.txt --shafts 4 --pedals 6").exit_code == 3
  })
}

test "a fit that fails its check is called a bug, and exits with 4" {
  source = read_wif(twill_file)
  Ini.parse.answer_next(Ini.parse(twill_file.replace("4=1,4", "4=1")))
  expect fit_or_explain(source, Loom { shafts: 4, pedals: 6 }) fails Failure { trouble: :bug, .. }
  expect Trouble.bug.exit_code == 4
}

test pattern_name {
  "a.wif/tweed.WIF" => "tweed"
  "tweed.wif.txt"   => "tweed.wif.txt"
  "in/tweed"        => "tweed"
}
