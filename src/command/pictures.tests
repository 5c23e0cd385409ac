// The pictures and the model that the command saves.
import server/scenarios { read_file, read_file_bytes, run_command, write_file }
import ../design
import ../drawn { DrawnField }
import ../main { tube, with_tool }
import ../model { Model }
import ../render { render }
import ../stl
import ../study { Study }
import ../surface { Surface }
import ../view { View }

fn picture_of(plan: Str, view: Str) -> List<u8> {
  write_file("design", plan)
  expect run_command("design --ppm ppm --size 40 --cut off {view}").exit_code == 0
  read_file_bytes("ppm") else panic("it was saved")
}

// The places where two PPMs of 40 by 40 pixels visibly differ.
fn pixels_that_differ(a: [u8], b: [u8]) -> List<(Int, Int)> {
  start = a.size - 40 * 40 * 3
  var places = List<(Int, Int)>()
  for at in 0..40 * 40 * 3 {
    if (Int(a[start + at]) - Int(b[start + at])).abs() > 6 {
      places.push_unique((at / 3 % 40, at / 120))
    }
  }

  places
}

test "each cut gives a picture of its own, and the same measurements" with scenarios {
  with_tool(() => {
    plain = run_command("tube --route plain.csv")
    var pictures = Set<List<u8>>()
    for view in ["wedge", "half", "top", "off", "wedge --turn 200 --tilt -90"] {
      expect run_command("tube --route way.csv --ppm view.ppm --size 8 --cut {view}") == plain
      expect read_file("way.csv") == read_file("plain.csv")
      picture = read_file_bytes("view.ppm") else panic("it was saved")
      expect picture.starts_with("P6\n8 8\n255\n") and picture.size == 11 + 8 * 8 * 3
      pictures.add(picture)
    }

    expect pictures.size == 5
  })
}

test "the view's options and the corrected field reach the picture" with scenarios {
  plan = each(tube, "shape box 9 9 9\ncell 1\nsurface gyroid 7\nwall 3 0 0 along z")
  with_tool(() => {
    write_file("design", plan)
    expect run_command("design --ppm ppm --size 8 --cut half --turn 50 --tilt 40").exit_code == 0
    study = Study(design.parse(plan))
    view = View { cut: :half, turn: 50.0, tilt: 40.0 }
    expect read_file_bytes("ppm") == render(DrawnField.of(study), study.survey, view, 8).ppm()
  })
}

test "the sheet has three pictures and the report, with a route or without" with scenarios {
  with_tool(() => {
    floor = each("", "base 1\nthrough z")
    write_file("design", tube + floor)
    printed = run_command("design --svg sheet.svg --size 8 --cut {each("wedge", "off")}")
    expect printed == run_command("design")
    svg = read_file("sheet.svg") else panic("it was saved")
    expect svg.starts_with("<svg ") and svg.count("data:image/png;base64,") == 3
    escaped = printed.stdout.replace("'", "&#39;")
    expect escaped.lines().all(line => svg.contains(">{line[9..]}</text>"))
    expect svg.contains("Clearance along the route") == floor.is_empty()
    expect not svg.contains("'NaN") and not svg.contains(",NaN")
  })
}

test "a wall of 0 is drawn as a weight of 0 is" with scenarios {
  plan = "shape box 40 40 40\ncell 2\nbase 2\nthrough z\nsurface gyroid 20"
  with_tool(() => {
    slab = picture_of("{plan} weight 0\nwall 2", "--tilt 60")
    expect pixels_that_differ(picture_of("{plan}\nwall 0", "--tilt 60"), slab) == []
  })
}

type Period = Int where 1 <= it <= 30

test "a bare slab has one picture, whatever lattice it lacks and however it lacks it" (
  surface: Surface,
  period: Period,
) with scenarios {
  set_time_limit(120s)
  plan = "shape box 8 7 9\ncell 1\nbase 2\nthrough z"
  lack = each("\nwall 0", "weight 0\nwall 2", "\nwall 2\nwall 0 near 0 0 4 within 20")
  with_tool(() => {
    expect picture_of("{plan}\nsurface {surface.name} {period} {lack}", "--tilt 60")
      == picture_of("{plan}\nsurface gyroid 999 weight 0\nwall 0", "--tilt 60")
  })
}

test "a cleaned print is drawn, and its route listed, as one that never had the flaw"
    with scenarios {
  (sound, flaw) = each(
    ("shape box 20 20 15\nbase 3\nsurface gyroid 80 weight 0\nwall 0", "rim 2\ndrop loose"),
    ("shape sphere 16\nsurface gyroid 8\nwall 9", "hollow 3\nfill sealed"),
  )

  with_tool(() => {
    var pictures = List<List<u8>>(), routes = List<Text?>()
    for lines in ["", flaw] {
      write_file("design", "{sound}\ncell 1\n{lines}")
      expect run_command("design --route csv --ppm ppm --size 40").exit_code == 0
      pictures.push(read_file_bytes("ppm") else panic("it was saved"))
      routes.push(read_file("csv"))
    }

    // The soft light is an estimate, but a dropped lid's shadow would be far darker than this.
    expect pictures[0].size == pictures[1].size and routes[0] == routes[1]
    for at, level in pictures[0] { expect (Int(level) - Int(pictures[1][at])).abs() <= 6 }
  })
}

test "a trimmed whisker is air in the CSV, the picture and the model" with scenarios {
  // A stud of one cell stands on the base, and the whisker hangs by its corner.
  sound = "shape box 8 8 6\nbase 3\nsurface gyroid 80\nwall 0\nwall 99 near 0.5 0.5 3.5 within 0.9"
  whisker = "wall 99 near 1.5 -0.5 4.5 within 0.9"
  with_tool(() => {
    var runs = List<List<List<u8>>>()
    for lines in ["", "{whisker}\ntrim whiskers", whisker] {
      write_file("design", "{sound}\ncell 1\n{lines}")
      expect run_command("design --route csv --stl stl --ppm ppm --size 40 --cut off").exit_code
        == 0
      runs.push(["csv", "stl", "ppm"].map(name => read_file_bytes(name) else panic("it was saved")))
    }

    [plain, trimmed, untrimmed] = runs else panic("there are three")
    expect trimmed[..2] == plain[..2] and untrimmed[0] != plain[0] and untrimmed[1] != plain[1]

    // The soft light is an estimate, and one ray only just grazes the far edge of the base.
    expect plain[2].size == trimmed[2].size == untrimmed[2].size
    expect pixels_that_differ(trimmed[2], plain[2]).all(place => place == (16, 14))
    expect pixels_that_differ(untrimmed[2], plain[2]).size > 20
  })
}

test "the model is of the whole cleaned print, whatever the view" with scenarios {
  with_tool(() => {
    plan =
      "shape box 7 7 8\nsurface gyroid 5\nwall 2.2 0 0 along z\nbase 2\nrim 1\ncell 1\ndrop loose"
    write_file("design", plan)
    study = Study(design.parse(plan))
    expect not study.cleaned.dropped.is_empty()
    var expected = List<u8>()
    stl.write(Model.of(study), piece => expected.extend(piece))

    view = each("", "--ppm view --cut half --size 8", "--svg view --size 3 --turn 70 --tilt -9")
    expect run_command("design --stl model {view}".trim()) == run_command("design")
    expect read_file_bytes("model") == expected
  })
}
