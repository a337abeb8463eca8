// loomfit DRAFT FOLDER --shafts N --pedals N
import cli
import io
import printf
import ./draft { Shed }
import ./findings { examine_fit }
import ./fitting { FailedCheck, Fitted, NothingWoven, TooFewShafts, fit }
import ./ini { NotIni }
import ./loom { AtLeastOne, Feet, Loom }
import ./pedals { TooFewPedals }
import ./refusals { explain_pedals, explain_shafts }
import ./sheet { threading_sheet }
import ./summary { summary }
import ./wif { Wif, read_wif }
import ./wif_remarks { Ignored, Remarks }
import ./wif_sections { BadDraft }

// Rearranges a WIF weaving draft for a smaller loom, without changing the cloth.
data Options {
  draft: cli.File,  // the WIF file to read
  folder: cli.File,  // where to write the fitted draft and its threading sheet
  shafts: AtLeastOne,  // how many shafts the loom has
  pedals: AtLeastOne,  // how many pedals the loom has
  feet: Feet = 2,  // how many pedals may be pressed at once, 1 or 2
  shed: Shed?,  // the loom's shed, to tie the draft up for
  max_float: AtLeastOne = 7,  // warn of a loose thread that passes more threads than this
  borders: Bool,  // the draft is a whole piece, so look for its repeat between selvedges and hems
}

Options is cli.Cli { draft as "DRAFT", folder as "FOLDER", shed as "--shed" }

table Trouble | exit_code: u8 {
  wont_fit    | 1
  bad_input   | 2
  not_written | 3
  bug         | 4
}

data Failure { trouble: Trouble, message: Text }

fn read_source(path: Path) -> Wif {
  file = io.read(path) catch e { fail Failure { trouble: :bad_input, message: e.unquoted() } }
  read_wif(file) catch e {
    reason = match e {
      NotIni(problem) => problem.reason
      BadDraft(problem) => problem.reason
    }

    fail Failure {
      trouble: :bad_input,
      message: printf.replace_control_chars("{path} can't be read as a draft: {reason}"),
    }
  }
}

fn fit_or_explain(source: Wif, loom: Loom) -> Fitted {
  fit(source, loom) catch e {
    reason = match e {
      TooFewShafts(shortage) => explain_shafts(shortage.fewest, loom)
      TooFewPedals(shortage) => explain_pedals(shortage, loom)
      NothingWoven(_) => "no pick moves any end, so there's no cloth to weave."
      FailedCheck(_) => fail Failure {
        trouble: :bug,
        message: "the fitted draft failed its check, so it wasn't written. This is a bug in loomfit.",
      }
    }

    fail Failure { trouble: :wont_fit, message: "the draft won't fit: {reason}" }
  }
}

// Returns "tweed" for "patterns/tweed.wif".
fn pattern_name(path: Str) -> Str {
  (_, after_slash) = path.cut_last('/')
  name = after_slash else path
  if name.lower_ascii().ends_with(".wif") { name[..name.size - 4] } else { name }
}

data Output { path: Path, text: Text }

// The old sheet goes first and the new one comes last, so that a sheet is never left beside a draft
// that it wasn't made for, even if this is cut short.
fn save(input: Path, folder: Path, draft: Output, sheet: Output) {
  claim never uses files except [files.read, io.make_folders, io.lock, io.remove, io.save]
  claim before io.remove(path, _) { io.is_same_file(input, path) returned false }
  claim before io.save(path, _, _) { io.is_same_file(input, path) returned false }
  claim before io.save(path, contents, _) {
    (path.bytes == draft.path.bytes and contents == draft.text.bytes)
      or (path.bytes == sheet.path.bytes and contents == sheet.text.bytes)
  }

  // The old sheet is gone before anything is saved, and the new one is saved only after its draft.
  claim before io.remove(path, _) { path == sheet.path and io.lock returned _ }
  claim before io.save(path, contents, _) {
    io.remove returned _
      and ((path == draft.path and contents == draft.text.bytes)
        or io.save(draft.path, draft.text.bytes) returned _)
  }

  claim if succeeds {
    io.save(draft.path, draft.text.bytes) returned _
      and io.save(sheet.path, sheet.text.bytes) returned _
  }

  io.make_folders(folder)
  _lock = io.lock("{folder}/")
  if io.is_same_file(input, draft.path) or io.is_same_file(input, sheet.path) {
    fail Failure { trouble: :bad_input, message: "the output would overwrite {input}" }
  }

  io.remove(sheet.path)
  io.save(draft.path, draft.text)
  io.save(sheet.path, sheet.text)
}

fn warn_of(names: [Ignored]) {
  claim every name in names { io.print_error(name.warning()) called }

  for name in names { io.print_error(name.warning()) }
}

// This was read from the file that the weaver named.
spec fn is_named(sent: Wif, options: Options) -> Bool {
  any io.read(path, _) returned contents {
    path == options.draft.path()
      and any read_wif(file) returned source { file == contents and identical(source, sent) }
  }
}

// This is a checked fit of that file, to the loom that the weaver described.
spec fn is_asked_for(fitted: Fitted, sent: Wif, options: Options) -> Bool {
  fitted.loom.shafts == options.shafts
    and fitted.loom.pedals == options.pedals
    and fitted.loom.feet == options.feet
    and fitted.draft.shed == (options.shed else fitted.original.shed)
    and is_named(sent, options)
    and identical(sent.draft, fitted.original)
}

spec fn is_sheet_for(fitted: Fitted, remarks: Remarks, options: Options, text: Str) -> Bool {
  any threading_sheet(_, shown, findings, told) returned sheet {
    sheet == text
      and identical(shown, fitted)
      and told == remarks
      and identical(findings, examine_fit(fitted, options.max_float, options.borders))
  }
}

fn run(options: Options) {
  claim never uses files except [files.read, save]

  // There's only one fit, so the draft, the sheet and the summary are all about the same one.
  claim fit.calls.size <= 1
  claim before save(input, _, draft, sheet) {
    input == options.draft.path() and any fit(sent, _) returned fitted {
      is_asked_for(fitted, sent, options)
        and draft.text == fitted.file
        and is_sheet_for(fitted, sent.remarks, options, sheet.text)
    }
  }

  // The weaver is told of the floats on every run that succeeds, once both files are saved.
  claim if succeeds { Console.print called }
  claim before Console.print(text) {
    save returned _ and any fit(sent, _) returned fitted {
      text.starts_with(
        summary(fitted, examine_fit(fitted, options.max_float, options.borders), sent.remarks)
      )
    }
  }

  // Such a run also warns of the names that were ignored, once both files are saved.
  claim if succeeds { warn_of called }
  claim before warn_of(names) {
    save returned _ and any fit(sent, _) returned _ { names == sent.remarks.ignored }
  }

  input = options.draft.path()
  folder = options.folder.path()
  loom = Loom {
    shafts: options.shafts,
    pedals: options.pedals,
    feet: options.feet,
    shed: options.shed,
  }

  source = read_source(input)
  fitted = fit_or_explain(source, loom)
  findings = examine_fit(fitted, options.max_float, options.borders)

  name = pattern_name(options.draft.setting().path_text())
  draft = Output { path: "{folder}/{name}-fitted.wif", text: fitted.file }
  sheet = Output {
    path: "{folder}/{name}-threading.txt",
    text: threading_sheet(name, fitted, findings, source.remarks),
  }

  save(input, folder, draft, sheet) catch io.Error(e) {
    fail Failure { trouble: :not_written, message: e.unquoted() }
  }

  warn_of(source.remarks.ignored)
  Console.print("{summary(fitted, findings, source.remarks)}Wrote {draft.path} and {sheet.path}.")
}

fn main() -> u8 {
  claim never uses files except [files.read, run]
  claim before run(options) {
    any cli.read<Options>(_, _, _, _, _) returned given { identical(given, options) }
  }

  options = cli.read<Options>("loomfit") catch e { return cli.report(e) }
  run(options) catch failure {
    io.print_error("loomfit: {failure.message}")
    return failure.trouble.exit_code
  }

  0
}
