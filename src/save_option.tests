// These run the whole command: what --save saves, which names it takes, and what it does when the
// disk fails or is shared.
import tasks
import server/scenarios { check_concurrent, read_file, read_file_bytes, run_command, write_file }
import ./command {
  blue, expect_no_folder, is_png, on_cream, on_default_paper, refusal, rose, success, two_colors,
  with_tool, yellow,
}

// On the simulated disk, a file in /dev is a device, which is no more ordinary than a pipe is.
const device = "/dev/palette"

test "--save keeps the chosen pigments, and a later run replaces them" with scenarios {
  with_tool(() => {
    write_file("p.csv", on_cream([yellow, rose, blue()]))
    expect run_command("p.csv out -p blue -p 1 -c ramps --save duo.csv")
      == success("ramps.png\nduo.csv\n40 swatches on 1 chart")
    expect read_file("out/duo.csv") == on_cream([yellow, blue()])
    expect run_command("out/duo.csv again --strengths 2 --ratios 3") == success("""
      ramps.png
      glazes.png
      mixes.png
      mixes-01-yellow.png
      mixes-02-blue.png
      76 swatches on 5 charts
      """)
    expect run_command("out/duo.csv again -m 3b4939 --strength 1.5 --strengths 5 --ratios 7")
      == success("""
        #3b4939
          #f4f1e4 66.2 bare paper
          #a7bede 54.4 Blue at 13%
          #28514f 12.6 Yellow + Blue, 1:2 at 100%
          #454b41 5.6 Blue at 50% over Yellow at 100%
        matches.png
        4 swatches on 1 chart
        """)

    expect run_command("p.csv out -p Rose --strengths 3 -m 9f1858 --save duo.csv") == success("""
      #9f1858
        #f4f1e4 83.4 bare paper
        #ca0071 17.8 Rose at 100%
        #9e0042 13.8 Rose at 100% over Rose at 100% (dot)
      matches.png
      duo.csv
      3 swatches on 1 chart
      """)
    expect read_file("out/duo.csv") == on_cream([rose])
    expect run_command("out/duo.csv again -c ramps") == success("ramps.png\n20 swatches on 1 chart")
  })
}

test "without --pigment, --save keeps them all, with their names uncut" with scenarios {
  with_tool(() => {
    name = `Blue, "Deep" Outremer Véritable, extra fine`
    cell = `"Blue, ""Deep"" Outremer Véritable, extra fine"`
    write_file(
      "q.csv",
      """
        name,curve,400,450,500,550,600,700
        {cell},scattering,0.05,0.05,0.05,0.05,0.05,0.05

         Yellow , absorption , 3 ,2.9,0.7,2e-2,0.01,0.01
        {cell},absorption,0.3,0.2,0.6,1.7,2.1,0.9
        YELLOW,scattering,0.2,0.2,0.2,0.15,0.15,0.1

        """,
    )
    expect run_command("q.csv out -c ramps --save travel")
      == success("ramps.png\ntravel\n40 swatches on 1 chart")
    expect read_file("out/travel") == """
      name,curve,400,450,500,550,600,700
      {cell},scattering,0.05,0.05,0.05,0.05,0.05,0.05
      Yellow,absorption,3,2.9,0.7,2e-2,0.01,0.01
      {cell},absorption,0.3,0.2,0.6,1.7,2.1,0.9
      YELLOW,scattering,0.2,0.2,0.2,0.15,0.15,0.1

      """
    expect run_command("out/travel again -m 4f8a70 --strengths 3 --ratios 5") == success("""
      #4f8a70
        #f7f5f0 50.8 bare paper
        #dae2ee 46.9 {name} at 6.3%
        #667e51 16.3 {name} + Yellow, 1:1 at 100%
      matches.png
      3 swatches on 1 chart
      """)
  })
}

test "a wrong name for --save is quoted, and nothing is written" with scenarios {
  with_tool(() => {
    rule = "--save takes a file name with no slash, control character or leading dot"
    for name in ["sets/duo.csv", "", ".", "..", ".duo", "/duo", "duo/"] {
      expect run_command("two.csv out --save '{name}'")
        == refusal(2, "{rule}, but found \"{name}\"")
    }

    for (name, shown) in [("a\nb", `a\x0ab`), ("a\u{7f}", `a\x7f`), ("\u{9f}", `\xc2\x9f`)] {
      expect run_command("two.csv out --save '{name}'")
        == refusal(2, "{rule}, but found \"{shown}\"")
    }

    expect run_command("missing.csv out --save .a") == refusal(2, "{rule}, but found \".a\"")
    expect_no_folder()
  })
}

test "any other name is used exactly, even that of a chart that isn't painted" with scenarios {
  with_tool(() => {
    for name in ["-duo", " my duo. ", `a\b`, "a..b", "Été 藍", "glazes.png", "RAMPS.PNG"] {
      expect run_command("two.csv out -c ramps --save '{name}'")
        == success("ramps.png\n{name}\n40 swatches on 1 chart")
      expect read_file("out/{name}") == "{two_colors}\n"
    }
  })
}

test "--save overwrites neither the palette nor a chart of the same run" with scenarios {
  with_tool(() => {
    expect run_command("two.csv . -p 1 --save two.csv")
      == refusal(2, "two.csv would overwrite the palette")
    expect read_file("two.csv") == two_colors and read_file_bytes("ramps.png") is none

    for name in ["mixes.png", "mixes-02-blue.png", "matches.png"] {
      expect run_command("two.csv out -c mixes -m c29682 --save {name}")
        == refusal(2, "--save \"{name}\" would overwrite a chart")
    }

    expect_no_folder()
  })
}

test "--save spares a pigment's own chart, and a palette that's in the folder" with scenarios {
  with_tool(() => {
    three_colors = on_default_paper([yellow, rose, blue()])
    write_file("p.csv", three_colors)
    expect run_command("p.csv out -c mixes --save mixes-02-rose.png")
      == refusal(2, `--save "mixes-02-rose.png" would overwrite a chart`)
    expect_no_folder()

    write_file("out/p.csv", three_colors)
    expect run_command("out/p.csv out -p 1 --save p.csv")
      == refusal(2, "p.csv would overwrite the palette")
    expect read_file("out/p.csv") == three_colors
  })
}

test "--save spares a chart on a disk that ignores case" with scenarios {
  with_tool(() => {
    scenarios.main_host().edit_disk(disk => { disk.ignores_case = true })
    expect run_command("two.csv out -c ramps --save RAMPS.PNG")
      == refusal(3, `--save "RAMPS.PNG" would overwrite a chart`)
    expect is_png("out/ramps.png")
  })
}

test "nothing is printed if the palette can't be saved" with scenarios {
  with_tool(() => {
    write_file("out/duo/file", "")
    expect run_command("two.csv out -m c29682 --save duo") == refusal(3, `"out/duo": it's a folder`)
  })
}

test "a kill, a power cut or a bad disk leaves the saved palette old or new" with scenarios {
  with_tool(() => {
    if each(false, true) {
      expect run_command("two.csv out -p 1 -c ramps --save mine").exit_code == 0
    }

    before = read_file("out/mine")
    result = simulate(() => run_command("two.csv out -c ramps --strengths 1 --save mine"))
    scenarios.power_loss()
    saved = read_file("out/mine")
    expect saved == "{two_colors}\n" or (result.exit_code != 0 and saved == before)
    expect result.stdout == "" or saved == "{two_colors}\n"
    expect read_file("two.csv") == two_colors
  })
}

test "a kill, a power cut or a bad disk leaves a palette saved from a device whole or missing"
    with scenarios {
  with_tool(() => {
    write_file(device, two_colors)
    result = simulate(() => run_command("{device} out -c ramps --strengths 1 --save mine"))
    scenarios.power_loss()
    saved = read_file("out/mine")
    expect saved == "{two_colors}\n" or (result.exit_code != 0 and saved is none)
  })
}

test "a palette can be saved while another run saves or reads it" with scenarios {
  with_tool(() => {
    expect run_command("two.csv out -c ramps --save mine").exit_code == 0
    check_concurrent(
      "two.csv out -p 1 -c ramps --save mine",
      each("two.csv out -p 2 -c glazes --save mine", "out/mine again -c ramps"),
    )
  })
}

test "a palette from a device replaces nothing, even what another run saves meanwhile"
    with scenarios {
  with_tool(() => {
    write_file(device, two_colors)
    simulate(only: [], () => {
      results = tasks.map([1, 2], n => run_command("{device} out -p {n} -c ramps --save mine"))
      winner = results.find_where(result => result.exit_code == 0) else panic("neither saved it")
      expect results[1 - winner].exit_code is 2 | 3 and results[1 - winner].stdout == ""
      expect read_file("out/mine") is some(saved) and saved.contains(["Yellow", "Blue"][winner])
    })
  })
}
