// These tests run the real main on a simulated machine.
import tasks
import server/scenarios {
  CommandResult, check_concurrent, read_file, read_file_bytes, run_command, set_disk_fault,
  write_file,
}

const two_colors = """
  name,curve,450,600
  Yellow,absorption,2,0
  Yellow,scattering,0.5,0.5
  Blue,absorption,0.1,2
  Blue,scattering,0,0
  """

fn with_tool(scene: fn()) {
  scenarios.run(main, autostart: false, files: [("two.csv", two_colors)], scene)
}

fn refusal(exit_code: u8, message: Str) -> CommandResult {
  CommandResult { exit_code, stderr: "swatches: {message}\n" }
}

test "charts are written to a new folder" with scenarios {
  with_tool(() => {
    expect run_command("two.csv a/b") == CommandResult {
      stdout: "ramps.png\nglazes.png\nmixes.png\nmixes-01-yellow.png\nmixes-02-blue.png\n516 swatches on 5 charts\n",
    }

    expect read_file_bytes("a/b/ramps.png") is some(file)
      and file.starts_with([0x89, 'P', 'N', 'G'])
  })
}

test "--chart chooses the kinds" with scenarios {
  with_tool(() => {
    expect run_command("two.csv out -c glazes --chart glazes")
      == CommandResult { stdout: "glazes.png\n48 swatches on 1 chart\n" }
    expect read_file_bytes("out/ramps.png") is none
    expect run_command("two.csv out --chart pie").exit_code == 2
  })
}

test "--pigment chooses pigments by name or number, and they keep their numbers" with scenarios {
  with_tool(() => {
    write_file("three.csv", "{two_colors}\nRed,absorption,1,0\nRed,scattering,0,0\n")
    expect run_command("three.csv out -c mixes -p RED -p 1 -p 3").stdout
      == "mixes.png\nmixes-01-yellow.png\nmixes-03-red.png\n428 swatches on 3 charts\n"
    expect run_command("three.csv out -c mixes -p red").stdout
      == "mixes.png\n2 swatches on 1 chart\n"
    expect run_command("three.csv out -p Teal")
      == refusal(2, `the palette has no pigment called "Teal"`)
  })
}

test "a mistake in the palette is reported, and nothing is painted" with scenarios {
  with_tool(() => {
    write_file("bad.csv", "{two_colors}\nRed,absorption,1,1\n")
    expect run_command("bad.csv out") == refusal(1, "bad.csv:6: Red has no scattering row")
    expect read_file_bytes("out/ramps.png") is none
  })
}

const only_for_paper = "reflectance is only for the paper, which needs its own name"

test "a pigment's reflectance isn't taken for the paper" with scenarios {
  with_tool(() => {
    write_file(
      "r.csv",
      """
        name,curve,450,550,650
        Ink,absorption,1,1,1
        Ink,scattering,0,0,0
        BLUE,reflectance,0.6,0.05,0.03
        Blue,absorption,0.2,2,2
        Blue,scattering,0.05,0.05,0.05
        """,
    )
    expect run_command("r.csv out")
      == refusal(1, "r.csv:4: BLUE is a pigment, but {only_for_paper}")
    expect_no_folder()
  })
}

test "the palette is never overwritten" with scenarios {
  with_tool(() => {
    write_file("mixes.png", two_colors)
    expect run_command("mixes.png .") == refusal(2, "mixes.png would overwrite the palette")
    expect read_file("mixes.png") == two_colors and read_file_bytes("ramps.png") is none
  })
}

test "files that can't be read or written are reported" with scenarios {
  with_tool(() => {
    expect run_command("x.csv out") == refusal(2, `"x.csv": no such file or folder`)
    write_file("file", "")
    expect run_command("two.csv file").exit_code == 3
  })
}

// Returns the two charts that `paint_two` writes.
fn charts_in(folder: Str) -> List<List<u8>?> {
  ["ramps.png", "glazes.png"].map(name => read_file_bytes("{folder}/{name}"))
}

fn paint_two(folder: Str, strength: Int) -> CommandResult {
  run_command("two.csv {folder} -p 1 -c ramps -c glazes --strength {strength}")
}

test "a full disk is reported, and the old charts stay" with scenarios {
  with_tool(() => {
    expect paint_two("out", 1).exit_code == 0
    before = charts_in("out")
    set_disk_fault(:full)
    expect paint_two("out", 2) == refusal(3, `"out/ramps.png": the disk is full`)
    expect charts_in("out") == before
  })
}

test "a kill or a bad disk leaves each chart old or new, and never a part" with scenarios {
  with_tool(() => {
    expect paint_two("out", 1).exit_code == 0 and paint_two("new", 2).exit_code == 0
    (before, after) = (charts_in("out"), charts_in("new"))
    expect before[0] != after[0] and before[1] != after[1]

    // Charts aren't synced, so a power cut may lose them.
    result = simulate(except: [:power_loss], () => paint_two("out", 2))
    for index, chart in charts_in("out") {
      expect chart == after[index] or (result.exit_code != 0 and chart == before[index])
    }

    expect read_file("two.csv") == two_colors
    expect paint_two("out", 2).exit_code == 0 and charts_in("out") == after
  })
}

test "two runs can paint into one folder at the same time" with scenarios {
  with_tool(() => check_concurrent("two.csv out -p 1 -c ramps", "two.csv out -p 2 -c ramps"))
}

test "options that are out of range are refused" with scenarios {
  with_tool(() => {
    for option in [
      "--strength -1", "--strength 2e6", "--strength nan", "--strengths 0", "--strengths 257",
      "--ratios 1", "--ratios 257",
    ] {
      expect run_command("two.csv out {option}").exit_code == 2
    }

    expect read_file_bytes("out/ramps.png") is none
  })
}

const yellow = """
  Yellow,absorption,3,2.9,0.7,0.02,0.01,0.01
  Yellow,scattering,0.2,0.2,0.2,0.15,0.15,0.1
  """

const rose = """
  Rose,absorption,0.5,0.7,1.9,2.6,0.3,0.02
  Rose,scattering,0.04,0.04,0.04,0.04,0.04,0.04
  """

const teal = """
  Teal,absorption,0.6,0.15,0.1,0.9,3.5,3.5
  Teal,scattering,0.01,0.01,0.01,0.01,0.01,0.01
  """

fn blue(name: Str = "Blue") -> Text {
  "{name},absorption,0.3,0.2,0.6,1.7,2.1,0.9\n{name},scattering,0.05,0.05,0.05,0.05,0.05,0.05"
}

fn on_cream(pigments: [Text]) -> Text {
  paper = "Cream paper,reflectance,0.7,0.785,0.85,0.88,0.895,0.895"
  "name,curve,400,450,500,550,600,700\n{pigments.join("\n")}\n{paper}\n"
}

fn expect_answer(pigments: [Text], options: Str, printed: Str) {
  with_tool(() => {
    write_file("p.csv", on_cream(pigments))
    expect run_command("p.csv out {options}") == CommandResult { stdout: "{printed}\n" }
    expect read_file_bytes("out/matches.png") is some(file)
      and file.starts_with([0x89, 'P', 'N', 'G'])
    expect read_file_bytes("out/glazes.png") is none
  })
}

test "--match finds a brown that takes three pigments" with scenarios {
  expect_answer(
    [yellow, rose, blue()],
    "--match #bf9284",
    """
      #bf9284
        #f4f1e4 35.4 bare paper
        #f4bfd2 25.2 Rose at 12%
        #f4b6ab 16.2 Yellow + Rose, 7:13 at 21%
        #b88c78 4.2 Yellow + Rose + Blue, 4:3:3 at 54%
      matches.png
      4 swatches on 1 chart
      """,
  )
}

test "each color is answered in the order given, even twice" with scenarios {
  expect_answer(
    [yellow, rose, blue()],
    "-m 3B4939 -m #ddd3c5 -m 3b4939 --strength 1.5 --strengths 5 --ratios 7",
    """
      #3b4939
        #f4f1e4 66.2 bare paper
        #a7bede 54.4 Blue at 13%
        #28514f 12.6 Yellow + Blue, 1:2 at 100%
        #454b41 5.6 Blue at 50% over Yellow at 100%
      #ddd3c5
        #f4f1e4 10.4 bare paper
        #d8ded2 6.6 Yellow + Blue, 1:2 at 6.3%
        #e7d9ce 3.3 Yellow + Rose + Blue, 1:1:1 at 6.3%
      #3b4939
        #f4f1e4 66.2 bare paper
        #a7bede 54.4 Blue at 13%
        #28514f 12.6 Yellow + Blue, 1:2 at 100%
        #454b41 5.6 Blue at 50% over Yellow at 100%
      matches.png
      11 swatches on 1 chart
      """,
  )
}

test "the lower number wins a tie, and an exact match is the last" with scenarios {
  expect_answer(
    [yellow, rose, blue(), blue("Azure")],
    "-p azure -p 3 -p Yellow --strengths 3 --ratios 5 -m e6e7d3",
    """
      #e6e7d3
        #f4f1e4 5.6 bare paper
        #e6e7d3 0.0 Yellow + Blue, 1:1 at 6.3%
      matches.png
      2 swatches on 1 chart
      """,
  )
}

test "with no paint, there's only bare paper" with scenarios {
  expect_answer(
    [yellow, rose, blue()],
    "--strength 0 -m 637b9e",
    """
      #637b9e
        #f4f1e4 52.3 bare paper
      matches.png
      1 swatch on 1 chart
      """,
  )
}

test "--chart adds charts before the matches, and a dot is printed" with scenarios {
  expect_answer(
    [yellow, teal],
    "-m 0089ac -c ramps --strengths 3 --ratios 2",
    """
      #0089ac
        #f4f1e4 56.7 bare paper
        #007fa7 26.4 Teal at 100% (dot)
        #007e98 25.5 Yellow at 6.3% over Teal at 100% (dot)
      ramps.png
      matches.png
      15 swatches on 2 charts
      """,
  )
}

test "a pigment can be glazed over itself" with scenarios {
  expect_answer(
    [rose],
    "--strengths 3 -m 9f1858",
    """
      #9f1858
        #f4f1e4 83.4 bare paper
        #ca0071 17.8 Rose at 100%
        #9e0042 13.8 Rose at 100% over Rose at 100% (dot)
      matches.png
      3 swatches on 1 chart
      """,
  )
}

test "a recipe isn't shown just because its color is grayed to the wanted one" with scenarios {
  expect_answer(
    [yellow, teal, blue()],
    "-m 00518c --strengths 5 --ratios 5",
    """
      #00518c
        #f4f1e4 76.4 bare paper
        #4e81d1 22.5 Blue at 50%
        #1e548e 2.5 Yellow at 13% over Blue at 100%
      matches.png
      3 swatches on 1 chart
      """,
  )
}

test "the same paint ties with itself, however it's described" with scenarios {
  expect_answer(
    [teal, "Water,absorption,0,0,0,0,0,0\nWater,scattering,0,0,0,0,0,0"],
    "-m 00a8cc --strengths 5 --ratios 3",
    """
      #00a8cc
        #f4f1e4 52.1 bare paper
        #00c7de 16.0 Teal at 25% (dot)
      matches.png
      2 swatches on 1 chart
      """,
  )
}

test "paper that a screen can't show is measured from its own color, and has no dot"
    with scenarios {
  with_tool(() => {
    write_file(
      "p.csv",
      """
        name,curve,450,550,650
        Ink,absorption,1,1,1
        Ink,scattering,0,0,0
        Blue paper,reflectance,0.6,0.05,0.03
        """,
    )
    expect run_command("p.csv out -m 005ebe --strength 0")
      == success("#005ebe\n  #005ebe 8.0 bare paper\nmatches.png\n1 swatch on 1 chart")
  })
}

test "a name is printed uncut, and on one line" with scenarios {
  name = "Bleu de Céruléum, the Very Deep One"
  expect_answer(
    [blue("\"{name}\nof 1860\"")],
    "-m a7bede --strength 1.5 --strengths 5",
    """
      #a7bede
        #f4f1e4 31.4 bare paper
        #a7bede 0.0 {name}\u{fffd}of 1860 at 13%
      matches.png
      2 swatches on 1 chart
      """,
  )
}

test "a wrong color is quoted, and nothing is painted" with scenarios {
  with_tool(() => {
    wrong = each("#c96", "-c2968", "orange")
    expect run_command("two.csv out -m c29682 -m {wrong}")
      == refusal(2, "--match takes six hex digits, such as 3b4939, but found \"{wrong}\"")
    expect read_file_bytes("out/matches.png") is none
  })
}

test "no recipe is printed unless every chart was saved" with scenarios {
  with_tool(() => {
    write_file("matches.png", two_colors)
    expect run_command("matches.png . -m c29682")
      == refusal(2, "matches.png would overwrite the palette")
    expect read_file("matches.png") == two_colors

    set_disk_fault(:full)
    expect run_command("two.csv . -m c29682") == refusal(3, `"./matches.png": the disk is full`)
  })
}

test "too many recipes are refused, and no folder is made" with scenarios {
  with_tool(() => {
    write_file("p.csv", on_cream("ABCDEFGHIJK".chars.map(letter => blue("Blue {letter}"))))
    expect run_command("p.csv out -m c29682 -c ramps --ratios 256 --strengths 256") == refusal(
      2,
      "there are too many recipes to try (over 1,000,000,000): choose fewer pigments with --pigment, or lower --ratios or --strengths",
    )
    expect run_command("out elsewhere") == refusal(2, `"out": no such file or folder`)

    // Only the pigments that are left count, and only with --match.
    expect run_command("p.csv out -m c29682 -p 1 --ratios 256 --strengths 256").exit_code == 0
    expect run_command("p.csv out -c ramps --ratios 256 --strengths 256").exit_code == 0
  })
}

fn success(printed: Str) -> CommandResult { CommandResult { stdout: "{printed}\n" } }

test "--save keeps the chosen pigments, and a later run replaces them" with scenarios {
  with_tool(() => {
    write_file("p.csv", on_cream([yellow, rose, blue()]))
    expect run_command("p.csv out -p blue -p 1 -c ramps --save duo.csv")
      == success("ramps.png\nduo.csv\n40 swatches on 1 chart")
    expect read_file("out/duo.csv") == on_cream([yellow, blue()])
    expect run_command("out/duo.csv again --strengths 2 --ratios 3") == success("""
      ramps.png
      glazes.png
      mixes.png
      mixes-01-yellow.png
      mixes-02-blue.png
      76 swatches on 5 charts
      """)
    expect run_command("out/duo.csv again -m 3b4939 --strength 1.5 --strengths 5 --ratios 7")
      == success("""
        #3b4939
          #f4f1e4 66.2 bare paper
          #a7bede 54.4 Blue at 13%
          #28514f 12.6 Yellow + Blue, 1:2 at 100%
          #454b41 5.6 Blue at 50% over Yellow at 100%
        matches.png
        4 swatches on 1 chart
        """)

    expect run_command("p.csv out -p Rose --strengths 3 -m 9f1858 --save duo.csv") == success("""
      #9f1858
        #f4f1e4 83.4 bare paper
        #ca0071 17.8 Rose at 100%
        #9e0042 13.8 Rose at 100% over Rose at 100% (dot)
      matches.png
      duo.csv
      3 swatches on 1 chart
      """)
    expect read_file("out/duo.csv") == on_cream([rose])
    expect run_command("out/duo.csv again -c ramps") == success("ramps.png\n20 swatches on 1 chart")
  })
}

test "without --pigment, --save keeps them all, with their names uncut" with scenarios {
  with_tool(() => {
    name = `Blue, "Deep" Outremer Véritable, extra fine`
    cell = `"Blue, ""Deep"" Outremer Véritable, extra fine"`
    write_file(
      "q.csv",
      """
        name,curve,400,450,500,550,600,700
        {cell},scattering,0.05,0.05,0.05,0.05,0.05,0.05

         Yellow , absorption , 3 ,2.9,0.7,2e-2,0.01,0.01
        {cell},absorption,0.3,0.2,0.6,1.7,2.1,0.9
        YELLOW,scattering,0.2,0.2,0.2,0.15,0.15,0.1

        """,
    )
    expect run_command("q.csv out -c ramps --save travel")
      == success("ramps.png\ntravel\n40 swatches on 1 chart")
    expect read_file("out/travel") == """
      name,curve,400,450,500,550,600,700
      {cell},scattering,0.05,0.05,0.05,0.05,0.05,0.05
      Yellow,absorption,3,2.9,0.7,2e-2,0.01,0.01
      {cell},absorption,0.3,0.2,0.6,1.7,2.1,0.9
      YELLOW,scattering,0.2,0.2,0.2,0.15,0.15,0.1

      """
    expect run_command("out/travel again -m 4f8a70 --strengths 3 --ratios 5") == success("""
      #4f8a70
        #f7f5f0 50.8 bare paper
        #dae2ee 46.9 {name} at 6.3%
        #667e51 16.3 {name} + Yellow, 1:1 at 100%
      matches.png
      3 swatches on 1 chart
      """)
  })
}

fn expect_no_folder() {
  expect run_command("out elsewhere") == refusal(2, `"out": no such file or folder`)
}

test "a wrong name for --save is quoted, and nothing is written" with scenarios {
  with_tool(() => {
    rule = "--save takes a file name with no slash, control character or leading dot"
    for name in ["sets/duo.csv", "", ".", "..", ".duo", "/duo", "duo/"] {
      expect run_command("two.csv out --save '{name}'")
        == refusal(2, "{rule}, but found \"{name}\"")
    }

    for (name, shown) in [("a\nb", `a\x0ab`), ("a\u{7f}", `a\x7f`), ("\u{9f}", `\xc2\x9f`)] {
      expect run_command("two.csv out --save '{name}'")
        == refusal(2, "{rule}, but found \"{shown}\"")
    }

    expect run_command("missing.csv out --save .a") == refusal(2, "{rule}, but found \".a\"")
    expect_no_folder()
  })
}

test "any other name is used exactly, even that of a chart that isn't painted" with scenarios {
  with_tool(() => {
    for name in ["-duo", " my duo. ", `a\b`, "a..b", "Été 藍", "glazes.png", "RAMPS.PNG"] {
      expect run_command("two.csv out -c ramps --save '{name}'")
        == success("ramps.png\n{name}\n40 swatches on 1 chart")
      expect read_file("out/{name}") == "{two_colors}\n"
    }
  })
}

test "--save overwrites neither the palette nor a chart of the same run" with scenarios {
  with_tool(() => {
    expect run_command("two.csv . -p 1 --save two.csv")
      == refusal(2, "two.csv would overwrite the palette")
    expect read_file("two.csv") == two_colors and read_file_bytes("ramps.png") is none

    for name in ["mixes.png", "mixes-02-blue.png", "matches.png"] {
      expect run_command("two.csv out -c mixes -m c29682 --save {name}")
        == refusal(2, "--save \"{name}\" would overwrite a chart")
    }

    expect_no_folder()
  })
}

test "--save spares a chart on a disk that ignores case" with scenarios {
  with_tool(() => {
    scenarios.main_host().edit_disk(disk => { disk.ignores_case = true })
    expect run_command("two.csv out -c ramps --save RAMPS.PNG")
      == refusal(3, `--save "RAMPS.PNG" would overwrite a chart`)
    expect read_file_bytes("out/ramps.png") is some(file)
      and file.starts_with([0x89, 'P', 'N', 'G'])
  })
}

test "nothing is printed if the palette can't be saved" with scenarios {
  with_tool(() => {
    write_file("out/duo/file", "")
    expect run_command("two.csv out -m c29682 --save duo") == refusal(3, `"out/duo": it's a folder`)
  })
}

test "a kill, a power cut or a bad disk leaves the saved palette old or new" with scenarios {
  with_tool(() => {
    if each(false, true) {
      expect run_command("two.csv out -p 1 -c ramps --save mine").exit_code == 0
    }

    before = read_file("out/mine")
    result = simulate(() => run_command("two.csv out -c ramps --strengths 1 --save mine"))
    scenarios.power_loss()
    saved = read_file("out/mine")
    expect saved == "{two_colors}\n" or (result.exit_code != 0 and saved == before)
    expect result.stdout == "" or saved == "{two_colors}\n"
    expect read_file("two.csv") == two_colors
  })
}

test "a palette can be saved while another run saves or reads it" with scenarios {
  with_tool(() => {
    expect run_command("two.csv out -c ramps --save mine").exit_code == 0
    check_concurrent(
      "two.csv out -p 1 -c ramps --save mine",
      each("two.csv out -p 2 -c glazes --save mine", "out/mine again -c ramps"),
    )
  })
}

// On the simulated disk, a file in /dev is a device, which is no more ordinary than a pipe is.
const device = "/dev/palette"

test "a palette from a device replaces nothing, even what another run saves meanwhile"
    with scenarios {
  with_tool(() => {
    write_file(device, two_colors)
    simulate(only: [], () => {
      results = tasks.map([1, 2], n => run_command("{device} out -p {n} -c ramps --save mine"))
      winner = results.find_where(result => result.exit_code == 0) else panic("neither saved it")
      expect results[1 - winner].exit_code is 2 | 3 and results[1 - winner].stdout == ""
      expect read_file("out/mine") is some(saved) and saved.contains(["Yellow", "Blue"][winner])
    })
  })
}

test "a kill, a power cut or a bad disk leaves it whole or missing" with scenarios {
  with_tool(() => {
    write_file(device, two_colors)
    result = simulate(() => run_command("{device} out -c ramps --strengths 1 --save mine"))
    scenarios.power_loss()
    saved = read_file("out/mine")
    expect saved == "{two_colors}\n" or (result.exit_code != 0 and saved is none)
  })
}
