// How the commands read a mesh, report on it and save one.
import server/scenarios { CommandResult, read_file, read_file_bytes, run_command }
import ../bodies { as_text, box_mesh, in_tenths, inside_out, prism }
import ../grid { Point }
import ../main { hollow_bracket, hollowed, no_trouble, refusal, with_tool }
import ../mesh { Mesh }
import ../stl_file

const brick = box_mesh(Point(0, 0, 0), Point(63, 60, 60))
const hollow_brick = "hollow - --min 1.5 --max 3 --cube 0.5 --from top --slices 0"
const cored_brick = "1,712 cubes in a grid of 13 x 12 x 12, with walls from 2 to 2.5 thick.\n"

fn saved_extent(name: Str) -> Text {
  bytes = read_file_bytes(name) else panic("nothing was saved")
  saved = Mesh(stl_file.parse(bytes) else panic("it's no STL")) catch e { panic("{e}") }
  "{saved.bounds()}"
}

test "measure takes a mesh, whose first row has the largest y" with scenarios {
  expected = """
    x,y,z,depth_squared,ball_squared,wall_squared
    0,0,0,1,1,1 0,1,0,1,1,1 1,1,0,1,1,1 0,2,0,1,1,1 1,2,0,1,1,1 2,2,0,1,1,1

    """
  with_tool(() => {
    wedge = in_tenths(prism([(0, 30), (0, 0), (30, 0)], 0, 14))
    expect run_command("measure - --cube 1", input: wedge)
      == CommandResult { stdout: expected.replace(" ", "\n") }
    expect run_command("measure pair --cube 7") == run_command("measure pair")
  })
}

test "a mesh's cavity stays empty" with scenarios {
  cavity = inside_out(box_mesh(Point(-30, -30, -30), Point(30, 30, 30)))
  cased = in_tenths(box_mesh(Point(-50, -50, -50), Point(50, 50, 50)) + cavity)
  summary = "6,272 cubes in a grid of 20 x 20 x 20, with walls from 2 to 2.5 thick.\n"
  with_tool(() => {
    input = cased.replace("5000000e-6", "5.000000e+00")
    expect run_command("check - --min 2 --max 3 --cube 0.5 --slices 0", input: input)
      == CommandResult { stdout: summary + no_trouble }
  })
}

test "a mesh that can't be used is refused, and nothing is saved" with scenarios {
  whole = in_tenths(brick)
  specks = in_tenths([[Point(0, 0, 0); 3], [Point(60, 60, 60); 3]])
  (input, message): (List<u8>, Text) = each(
    (
      concat([in_tenths(brick[1..])]),
      "the mesh isn't closed at the edge from (0, 0, 0) to (6.3, 0, 6)",
    ),
    (concat([whole.replace("endloop", "end")]), "line 7: expected endloop"),
    (
      concat([whole.replace("endsolid part", "")]),
      "line 85: the mesh is cut short, with no endsolid",
    ),
    (
      concat([whole.replace("6300000e-6", "nan")]),
      "line 5: a coordinate isn't a number from -100,000 to 100,000",
    ),
    (concat([as_text([])]), "the mesh has no triangles"),
    (concat([specks]), "the mesh fills no cube"),
    (List.filled(84, u8(0)), "the mesh has no triangles"),
    (
      List.filled(80, u8(0)) + [1, 0, 0, 0],
      "the binary mesh is cut short: it has 84 bytes, but its header calls for 134",
    ),
  )
  with_tool(() => {
    limits = "--min 1.5 --max 3 --cube 0.5"
    for command in [
      "measure - --cube 0.5",
      "check - {limits}",
      "hollow - {limits} --from top --out cored",
    ] {
      expect run_command(command, input: input) == refusal(message)
    }

    expect read_file("cored") is none
  })
}

test "a mesh's --cube is refused if it's missing, too coarse or too fine" with scenarios {
  (command, message) = each(
    ("measure -", "a mesh needs --cube"),
    ("check - --min 3 --max 3", "a mesh needs --cube"),
    ("hollow - --min 3 --max 3 --from top", "a mesh needs --cube"),
    (
      "check - --min 1.499999 --max 3 --cube 0.5",
      "for a mesh, --cube can be at most a third of --min",
    ),
    (
      "hollow - --min 1 --max 3 --cube 0.5 --from top",
      "for a mesh, --cube can be at most a third of --min",
    ),
    ("measure - --cube 0.015", "this --cube makes a grid of over 64,000,000 cubes"),
  )
  with_tool(() => {
    expect run_command(command, input: in_tenths(brick)) == refusal(message)
  })
}

test "check says where a spot is in a mesh of several solids" with scenarios {
  expected = """
    2,406 cubes in a grid of 24 x 20 x 10, with walls from 2 to 4.5 thick.
    1 heavy lump, 0 thin webs, 0 abrupt changes.

    heavy lump 1: 4.5 thick at (4, 4, 4), above the maximum of 3
      in the mesh at (12.25, 21.75, -0.75)
      804 cubes in (0, 0, 0) to (9, 9, 9)

    """
  plate = in_tenths(box_mesh(Point(100, 140, -30), Point(220, 240, -10)))
  boss = in_tenths(box_mesh(Point(100, 195, -20), Point(145, 240, 20)))
  with_tool(() => {
    command = "check - --min 1.5 --max 3 --cube 0.5 --ratio 3 --slices 0"
    expect run_command(command, input: plate + boss)
      == CommandResult { exit_code: 1, stdout: expected }
  })
}

test "a hinge that lies between two layers of centers is found" with scenarios {
  expected = """
    469 cubes in a grid of 19 x 7 x 4, with walls from 0.5 to 2 thick.
    0 heavy lumps, 1 thin web, 0 abrupt changes.

    thin web 1: 0.5 thick at (9, 3, 0), below the minimum of 1.5
      in the mesh at (4.75, 1.75, 0.25)
      21 cubes in (8, 0, 0) to (10, 6, 0)

    """
  leaves =
    box_mesh(Point(0, 0, 0), Point(40, 35, 20)) + box_mesh(Point(55, 0, 0), Point(95, 35, 20))
  hinged = in_tenths(leaves + box_mesh(Point(30, 0, 3), Point(65, 35, 5)))
  with_tool(() => {
    command = "check - --min 1.5 --max 3 --cube 0.5 --ratio 9 --slices 0"
    expect run_command(command, input: hinged) == CommandResult { exit_code: 1, stdout: expected }
  })
}

test "smaller cubes don't hide a mesh's rib" with scenarios {
  cube = each("0.2", "0.1")
  ribbed =
    box_mesh(Point(0, 0, 0), Point(60, 60, 16)) + box_mesh(Point(26, 0, 16), Point(34, 60, 20))
  with_tool(() => {
    command = "check - --min 1.2 --max 2.5 --cube {cube} --ratio 9 --slices 0"
    found = run_command(command, input: in_tenths(ribbed))
    expect found.exit_code == 1 and found.stdout.contains("0 heavy lumps, 1 thin web,")
  })
}

test "a mesh's hollow starts from at least the minimum and half a cube" with scenarios {
  (options, kept) = each(
    ("--min 1.5", "2"),
    ("--min 1.75", "2"),
    ("--min 1.750001", "2.5"),
    ("--min 1.5 --wall 0.5", "2"),
    ("--min 1.5 --wall 2.1", "2.5"),
  )
  with_tool(() => {
    command = "hollow - {options} --max 3 --cube 0.5 --from top --slices 0"
    printed = run_command(command, input: in_tenths(brick)).stdout
    expect printed.contains("for walls of {kept}, in") and not printed.contains("withdrawn")
  })
}

test "hollow says where a lump and its pocket are in the mesh" with scenarios {
  expected = """
    Before: 1,872 cubes in a grid of 13 x 12 x 12, with walls from 6 to 6 thick.
    1 heavy lump, 0 thin webs, 0 abrupt changes.

    heavy lump 1: 6 thick at (6, 5, 5), above the maximum of 3
      in the mesh at (3.15, 3.25, 2.75)
      proposed: from the top, remove 160 cubes for walls of 2, in (4, 4, 4) to (8, 7, 11)
      in the mesh from (1.9, 2, 2) to (4.4, 4, 6)

    After: {cored_brick}{no_trouble}
    """
  with_tool(() => {
    expect run_command(hollow_brick, input: in_tenths(brick)) == CommandResult { stdout: expected }
  })
}

test "a pocket from the front opens at the mesh's least y" with scenarios {
  with_tool(() => {
    printed = run_command(hollow_brick.replace("top", "front"), input: in_tenths(brick)).stdout
    expect printed.contains("  in the mesh from (1.9, 0, 2) to (4.4, 4, 4)\n")
  })
}

test "smaller cubes don't turn a mesh's step into a reason for no hollow" with scenarios {
  set_time_limit(5m)
  stepped =
    box_mesh(Point(0, 0, 0), Point(300, 200, 100)) + box_mesh(Point(0, 0, 0), Point(150, 200, 105))
  with_tool(() => {
    found = run_command(hollow_brick.replace("0.5", "0.25"), input: in_tenths(stepped))
    expect found.exit_code == 0 and not found.stdout.contains("withdrawn")
  })
}

test "hollow saves a mesh of the cubes that are left, where they lay" with scenarios {
  name = each("cored.stl", "CORED.Stl")
  with_tool(() => {
    printed = run_command(hollow_brick, input: in_tenths(brick))
    for out in [name, "stl", "cored.stl.txt"] {
      expect run_command("{hollow_brick} --out {out}", input: in_tenths(brick)) == printed
    }

    expect run_command("check {name} --min 1.5 --max 3 --cube 0.5 --slices 0")
      == CommandResult { stdout: cored_brick + no_trouble }
    expect saved_extent(name) == "(-100000, 0, 0) to (6400000, 6000000, 6000000)"
    expect read_file("stl")?.count("#") == 1712 and read_file("cored.stl.txt") == read_file("stl")
    expect run_command("measure - --cube 0.5", input: read_file_bytes(name) else [])
      == run_command("measure stl")
  })
}

test "a typed part's mesh starts at the origin" with scenarios {
  with_tool(() => {
    expect run_command("{hollow_bracket} --wall 1 --out cored.stl")
      == CommandResult { stdout: hollowed }
    expect saved_extent("cored.stl") == "(0, 0, 0) to (22000000, 10000000, 8000000)"
    expect run_command("{hollow_bracket} --wall 1 --out cored").exit_code == 0
    expect run_command("measure cored.stl --cube 1") == run_command("measure cored")
  })
}

test "a mesh that wouldn't read back is refused, and the old file is kept" with scenarios {
  far = as_text(box_mesh(Point(99_999_000_000, 0, 0), Point(99_999_012_000, 12_000, 12_000)))
  with_tool(() => {
    scenarios.write_file("cored.stl", "an earlier one")
    expect run_command(
      "hollow - --min 0.003 --max 0.006 --cube 0.001 --from top --out cored.stl",
      input: far,
    )
      == refusal(
        "an STL wouldn't read back as the same cubes: they're too far from the origin, or too many"
      )
    expect read_file("cored.stl") == "an earlier one"
  })
}
