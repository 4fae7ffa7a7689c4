// The whole command, without --match or --save: its options, its palette and the files it writes.
import server/scenarios {
  CommandResult, check_concurrent, read_file, read_file_bytes, run_command, set_disk_fault,
  write_file,
}
import ./command {
  blue, expect_no_folder, is_png, on_default_paper, refusal, rose, success, two_colors, with_tool,
  yellow,
}

test "charts are written to a new folder" with scenarios {
  with_tool(() => {
    expect run_command("two.csv a/b") == success("""
      ramps.png
      glazes.png
      mixes.png
      mixes-01-yellow.png
      mixes-02-blue.png
      516 swatches on 5 charts
      """)
    expect is_png("a/b/ramps.png")
  })
}

test "a chart's name keeps only the plain letters of its pigment's" with scenarios {
  with_tool(() => {
    pigments = [
      yellow.replace("Yellow", "Terre Brûlée"),
      rose.replace("Rose", "Payne's Gray"),
      blue("藍"),
    ]
    write_file("p.csv", on_default_paper(pigments))
    expect run_command("p.csv out") == success("""
      ramps.png
      glazes.png
      mixes.png
      mixes-01-terre-brulee.png
      mixes-02-paynes-gray.png
      mixes-03.png
      1,437 swatches on 6 charts
      """)
  })
}

test "--chart chooses the kinds" with scenarios {
  with_tool(() => {
    expect run_command("two.csv out -c glazes --chart glazes")
      == success("glazes.png\n48 swatches on 1 chart")
    expect read_file_bytes("out/ramps.png") is none
    expect run_command("two.csv out --chart pie").exit_code == 2
  })
}

test "--pigment chooses pigments by name or number, and they keep their numbers" with scenarios {
  with_tool(() => {
    write_file("three.csv", "{two_colors}\nRed,absorption,1,0\nRed,scattering,0,0\n")
    expect run_command("three.csv out -c mixes -p RED -p 1 -p 3")
      == success("mixes.png\nmixes-01-yellow.png\nmixes-03-red.png\n428 swatches on 3 charts")
    expect run_command("three.csv out -c mixes -p red")
      == success("mixes.png\n2 swatches on 1 chart")
    expect run_command("three.csv out -p Teal")
      == refusal(2, `the palette has no pigment called "Teal"`)
  })
}

test "a pigment that's chosen twice is painted once, with no chart of its own" with scenarios {
  with_tool(() => {
    write_file("p.csv", on_default_paper([yellow, rose, blue()]))
    expect run_command("p.csv out -p ROSE -p 2")
      == success("ramps.png\nglazes.png\nmixes.png\n37 swatches on 3 charts")
  })
}

test "a name is tried before a number, and charts keep their usual order" with scenarios {
  with_tool(() => {
    write_file("p.csv", on_default_paper([yellow, blue(), rose.replace("Rose", "1")]))
    options = "-c mixes --chart glazes -c mixes -p 1 -p blue --ratios 256 --strengths 256"
    expect run_command("p.csv out {options}") == success("""
      glazes.png
      mixes.png
      mixes-02-blue.png
      mixes-03-1.png
      131,128 swatches on 4 charts
      """)
  })
}

test "a number beyond the last pigment is refused" with scenarios {
  with_tool(() => {
    write_file("p.csv", on_default_paper([yellow, rose, blue()]))
    expect run_command("p.csv out -p Yellow -p 4")
      == refusal(2, `the palette has no pigment called "4"`)
    expect_no_folder()
  })
}

test "options that are out of range are refused" with scenarios {
  with_tool(() => {
    for option in [
      "--strength -1", "--strength 2e6", "--strength nan", "--strengths 0", "--strengths 257",
      "--ratios 1", "--ratios 257",
    ] {
      expect run_command("two.csv out {option}").exit_code == 2
    }

    expect_no_folder()
  })
}

test "a mistake in the palette is reported, and nothing is painted" with scenarios {
  with_tool(() => {
    write_file("bad.csv", "{two_colors}\nRed,absorption,1,1\n")
    expect run_command("bad.csv out") == refusal(1, "bad.csv:6: Red has no scattering row")
    expect_no_folder()
  })
}

test "a mistake is reported even in a pigment that isn't chosen" with scenarios {
  with_tool(() => {
    write_file("p.csv", on_default_paper([yellow, "", rose.lines()[0], blue()]))
    expect run_command("p.csv out -p Yellow") == refusal(1, "p.csv:5: Rose has no scattering row")
    expect_no_folder()
  })
}

const only_for_paper = "reflectance is only for the paper, which needs its own name"

test "a pigment's reflectance isn't taken for the paper" with scenarios {
  with_tool(() => {
    write_file(
      "r.csv",
      """
        name,curve,450,550,650
        Ink,absorption,1,1,1
        Ink,scattering,0,0,0
        BLUE,reflectance,0.6,0.05,0.03
        Blue,absorption,0.2,2,2
        Blue,scattering,0.05,0.05,0.05
        """,
    )
    expect run_command("r.csv out")
      == refusal(1, "r.csv:4: BLUE is a pigment, but {only_for_paper}")
    expect_no_folder()
  })
}

test "files that can't be read or written are reported" with scenarios {
  with_tool(() => {
    expect run_command("x.csv out") == refusal(2, `"x.csv": no such file or folder`)
    write_file("file", "")
    expect run_command("two.csv file").exit_code == 3
  })
}

test "the palette is never overwritten" with scenarios {
  with_tool(() => {
    write_file("mixes.png", two_colors)
    expect run_command("mixes.png .") == refusal(2, "mixes.png would overwrite the palette")
    expect read_file("mixes.png") == two_colors and read_file_bytes("ramps.png") is none
  })
}

// Returns the two charts that `paint_two` writes.
fn charts_in(folder: Str) -> List<List<u8>?> {
  ["ramps.png", "glazes.png"].map(name => read_file_bytes("{folder}/{name}"))
}

fn paint_two(folder: Str, strength: Int) -> CommandResult {
  run_command("two.csv {folder} -p 1 -c ramps -c glazes --strength {strength}")
}

test "a full disk is reported, and the old charts stay" with scenarios {
  with_tool(() => {
    expect paint_two("out", 1).exit_code == 0
    before = charts_in("out")
    set_disk_fault(:full)
    expect paint_two("out", 2) == refusal(3, `"out/ramps.png": the disk is full`)
    expect charts_in("out") == before
  })
}

test "a kill or a bad disk leaves each chart old or new, and never a part" with scenarios {
  with_tool(() => {
    expect paint_two("out", 1).exit_code == 0 and paint_two("new", 2).exit_code == 0
    (before, after) = (charts_in("out"), charts_in("new"))
    expect before[0] != after[0] and before[1] != after[1]

    // Charts aren't synced, so a power cut may lose them.
    result = simulate(except: [:power_loss], () => paint_two("out", 2))
    for index, chart in charts_in("out") {
      expect chart == after[index] or (result.exit_code != 0 and chart == before[index])
    }

    expect read_file("two.csv") == two_colors
    expect paint_two("out", 2).exit_code == 0 and charts_in("out") == after
  })
}

test "two runs can paint into one folder at the same time" with scenarios {
  with_tool(() => check_concurrent("two.csv out -p 1 -c ramps", "two.csv out -p 2 -c ramps"))
}
