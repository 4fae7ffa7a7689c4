// The whole command with --match: what it prints, and then what it refuses.
import server/scenarios { read_file, read_file_bytes, run_command, set_disk_fault, write_file }
import ./command {
  blue, expect_no_folder, is_png, on_cream, on_default_paper, refusal, rose, success, teal,
  two_colors, with_tool, yellow,
}

fn expect_answer(pigments: [Text], options: Str, printed: Str) {
  with_tool(() => {
    write_file("p.csv", on_cream(pigments))
    expect run_command("p.csv out {options}") == success(printed)
    expect is_png("out/matches.png")
    expect read_file_bytes("out/glazes.png") is none
  })
}

test "--match finds a brown that takes three pigments" with scenarios {
  expect_answer(
    [yellow, rose, blue()],
    "--match #bf9284",
    """
      #bf9284
        #f4f1e4 35.4 bare paper
        #f4bfd2 25.2 Rose at 12%
        #f4b6ab 16.2 Yellow + Rose, 7:13 at 21%
        #b88c78 4.2 Yellow + Rose + Blue, 4:3:3 at 54%
      matches.png
      4 swatches on 1 chart
      """,
  )
}

test "each color is answered in the order given, even twice" with scenarios {
  expect_answer(
    [yellow, rose, blue()],
    "-m 3B4939 -m #ddd3c5 -m 3b4939 --strength 1.5 --strengths 5 --ratios 7",
    """
      #3b4939
        #f4f1e4 66.2 bare paper
        #a7bede 54.4 Blue at 13%
        #28514f 12.6 Yellow + Blue, 1:2 at 100%
        #454b41 5.6 Blue at 50% over Yellow at 100%
      #ddd3c5
        #f4f1e4 10.4 bare paper
        #d8ded2 6.6 Yellow + Blue, 1:2 at 6.3%
        #e7d9ce 3.3 Yellow + Rose + Blue, 1:1:1 at 6.3%
      #3b4939
        #f4f1e4 66.2 bare paper
        #a7bede 54.4 Blue at 13%
        #28514f 12.6 Yellow + Blue, 1:2 at 100%
        #454b41 5.6 Blue at 50% over Yellow at 100%
      matches.png
      11 swatches on 1 chart
      """,
  )
}

test "with no paint, there's only bare paper" with scenarios {
  expect_answer(
    [yellow, rose, blue()],
    "--strength 0 -m 637b9e",
    """
      #637b9e
        #f4f1e4 52.3 bare paper
      matches.png
      1 swatch on 1 chart
      """,
  )
}

test "a pigment can be glazed over itself" with scenarios {
  expect_answer(
    [rose],
    "--strengths 3 -m 9f1858",
    """
      #9f1858
        #f4f1e4 83.4 bare paper
        #ca0071 17.8 Rose at 100%
        #9e0042 13.8 Rose at 100% over Rose at 100% (dot)
      matches.png
      3 swatches on 1 chart
      """,
  )
}

test "a name is printed uncut, and on one line" with scenarios {
  name = "Bleu de Céruléum, the Very Deep One"
  expect_answer(
    [blue("\"{name}\nof 1860\"")],
    "-m a7bede --strength 1.5 --strengths 5",
    """
      #a7bede
        #f4f1e4 31.4 bare paper
        #a7bede 0.0 {name}\u{fffd}of 1860 at 13%
      matches.png
      2 swatches on 1 chart
      """,
  )
}

test "a palette from a spreadsheet is matched, with its quoted name" with scenarios {
  with_tool(() => {
    rows = on_default_paper([yellow, ",,,,,,,", blue(`"Blue, deep"`)])
    write_file("p.csv", "\u{feff}" + rows.replace("name,curve", "Name,Curve").replace("\n", "\r\n"))
    expect run_command("p.csv out -m 5a7a4a --strengths 1 --ratios 5") == success("""
      #5a7a4a
        #f7f5f0 56.8 bare paper
        #667e51 4.4 Yellow + Blue, deep, 1:1 at 100%
      matches.png
      2 swatches on 1 chart
      """)
  })
}

test "the lower number wins a tie, and an exact match is the last" with scenarios {
  expect_answer(
    [yellow, rose, blue(), blue("Azure")],
    "-p azure -p 3 -p Yellow --strengths 3 --ratios 5 -m e6e7d3",
    """
      #e6e7d3
        #f4f1e4 5.6 bare paper
        #e6e7d3 0.0 Yellow + Blue, 1:1 at 6.3%
      matches.png
      2 swatches on 1 chart
      """,
  )
}

test "the same paint ties with itself, however it's described" with scenarios {
  expect_answer(
    [teal, "Water,absorption,0,0,0,0,0,0\nWater,scattering,0,0,0,0,0,0"],
    "-m 00a8cc --strengths 5 --ratios 3",
    """
      #00a8cc
        #f4f1e4 52.1 bare paper
        #00c7de 16.0 Teal at 25% (dot)
      matches.png
      2 swatches on 1 chart
      """,
  )
}

test "--chart adds charts before the matches, and a dot is printed" with scenarios {
  expect_answer(
    [yellow, teal],
    "-m 0089ac -c ramps --strengths 3 --ratios 2",
    """
      #0089ac
        #f4f1e4 56.7 bare paper
        #007fa7 26.4 Teal at 100% (dot)
        #007e98 25.5 Yellow at 6.3% over Teal at 100% (dot)
      ramps.png
      matches.png
      15 swatches on 2 charts
      """,
  )
}

test "a recipe isn't shown just because its color is grayed to the wanted one" with scenarios {
  expect_answer(
    [yellow, teal, blue()],
    "-m 00518c --strengths 5 --ratios 5",
    """
      #00518c
        #f4f1e4 76.4 bare paper
        #4e81d1 22.5 Blue at 50%
        #1e548e 2.5 Yellow at 13% over Blue at 100%
      matches.png
      3 swatches on 1 chart
      """,
  )
}

test "paper that a screen can't show is measured from its own color, and has no dot"
    with scenarios {
  with_tool(() => {
    write_file(
      "p.csv",
      """
        name,curve,450,550,650
        Ink,absorption,1,1,1
        Ink,scattering,0,0,0
        Blue paper,reflectance,0.6,0.05,0.03
        """,
    )
    expect run_command("p.csv out -m 005ebe --strength 0")
      == success("#005ebe\n  #005ebe 8.0 bare paper\nmatches.png\n1 swatch on 1 chart")
  })
}

test "a wrong color is quoted, and nothing is painted" with scenarios {
  with_tool(() => {
    wrong = each("#c96", "-c2968", "orange")
    expect run_command("two.csv out -m c29682 -m {wrong}")
      == refusal(2, "--match takes six hex digits, such as 3b4939, but found \"{wrong}\"")
    expect_no_folder()
  })
}

test "too many recipes are refused, and no folder is made" with scenarios {
  with_tool(() => {
    write_file("p.csv", on_cream("ABCDEFGHIJK".chars.map(letter => blue("Blue {letter}"))))
    expect run_command("p.csv out -m c29682 -c ramps --ratios 256 --strengths 256") == refusal(
      2,
      "there are too many recipes to try (over 1,000,000,000): choose fewer pigments with --pigment, or lower --ratios or --strengths",
    )
    expect_no_folder()

    // Only the pigments that are left count, and only with --match.
    expect run_command("p.csv out -m c29682 -p 1 --ratios 256 --strengths 256").exit_code == 0
    expect run_command("p.csv out -c ramps --ratios 256 --strengths 256").exit_code == 0
  })
}

test "no recipe is printed unless every chart was saved" with scenarios {
  with_tool(() => {
    write_file("matches.png", two_colors)
    expect run_command("matches.png . -m c29682")
      == refusal(2, "matches.png would overwrite the palette")
    expect read_file("matches.png") == two_colors

    set_disk_fault(:full)
    expect run_command("two.csv . -m c29682") == refusal(3, `"./matches.png": the disk is full`)
  })
}
