// What a run leaves in its folder when it's refused, fails or meets another run.
import server/scenarios { check_concurrent, run_command, write_file }
import /src/main { outputs, refused, with_tool }

// These two have the same name, so they write the same files.
const fit_wide = "in/wide.WIF out --shafts 4 --pedals 6"
const fit_other = "other/wide.wif out --shafts 4 --pedals 6"

test "a refused draft leaves an earlier run's files as they were" with scenarios {
  with_tool(() => {
    expect run_command(fit_wide).exit_code == 0
    earlier = outputs("out/wide")
    expect run_command("other/wide.wif out --shafts 3 --pedals 6").exit_code == 1
    write_file("other/wide.wif", "[WIF]\n")
    expect run_command(fit_other)
      == refused(2, "other/wide.wif can't be read as a draft: there's no [THREADING] section")
    expect outputs("out/wide") == earlier
  })
}

test "two runs at once act as if one ran after the other" with scenarios {
  with_tool(() => check_concurrent(fit_wide, fit_other))
}

test "whatever fails, a sheet is only ever beside its own draft" with scenarios {
  with_tool(() => {
    expect run_command(fit_wide).exit_code == 0
    wide = outputs("out/wide")
    expect run_command(fit_other).exit_code == 0
    other = outputs("out/wide")
    expect other.1 is some(sheet) and sheet.starts_with("Twill; 100% wool\n")

    exit_code = simulate(() => run_command(fit_wide).exit_code)
    if exit_code == 0 { expect outputs("out/wide") == wide }
    expect [wide, other, (wide.0, none), (other.0, none)].has(outputs("out/wide"))
  })
}
