import ./samples { fractures_in, layers_in }

fn scores(rows: Str, tests: Str = "") -> List<Score> {
  (layers, fractures) = (layers_in(rows), fractures_in(tests))
  List.filled_by(layers.size, at => score(layers, at, fractures))
}

test "the softer layer gets a point for each whole step, up to three" {
  (harder, points) =
    each(("F", 0), ("4F-", 0), ("4F", 1), ("1F-", 1), ("1F", 2), ("P", 3), ("I", 3))
  expect scores("0,10,{harder},RG,1 10,20,F,RG,1").map(it => it.hardness) == [0, points]
  soft_on_top = "0,10,F,RG,1 10,20,{harder},RG,1"
  expect scores(soft_on_top, "CT5@5").map(it => it.hardness) == [points, 0]
  expect scores(soft_on_top).map(it => it.hardness) == [min(points, 1), 0]
}

test "only the sharper of a layer's two interfaces counts" {
  expect scores("0,10,4F,RG,1 10,20,F,FC,2 20,30,1F,RG,2")[1]
    == Score { hardness: 2, grains: 4, tests: 0 }
}

test "a change of grain type counts on both sides, and more for a persistent type" {
  (code, points) =
    each(("PP", 1), ("MM", 1), ("DF", 1), ("MF", 1), ("IF", 1), ("FC", 3), ("DH", 3), ("SH", 3))
  expect scores("0,10,F,RG,1 10,20,F,{code},1").map(it => it.grains) == [1, points]
}

test "grains that are half a millimeter coarser get a point" {
  (size, points) = each(("1.49", 0), ("1.5", 1), ("9", 1), ("", 0))
  expect scores("0,10,F,FC,1 10,20,F,FCxr,{size}").map(it => it.grains) == [0, points]
}

test "a fracture scores by how easily it came, and whether it spread" {
  (code, points) = each(
    ("CTV", 7),
    ("CT10", 7),
    ("CT11", 5),
    ("CT20", 5),
    ("CT21", 3),
    ("CT30", 3),
    ("ECTN10", 7),
    ("ECTN21", 3),
    ("ECTPV", 9),
    ("ECTP11", 7),
    ("ECTP30", 5),
    ("RB1", 7),
    ("RB3", 7),
    ("RB4", 5),
    ("RB5", 5),
    ("RB6", 3),
  )

  expect scores("0,10,F,RG,1", "{code}@5") == [Score { hardness: 0, grains: 0, tests: points }]
}

const even_snow = "0,10,F,RG,1 10,20,F,RG,1 20,30,F,RG,1"

expect scores(even_snow, "CT5@10").map(it => it.tests) == [7, 7, 0]
expect scores(even_snow, "CT5@10.1").map(it => it.tests) == [0, 7, 0]
expect scores(even_snow, "CT5@30 CTN ECTX").map(it => it.tests) == [0, 0, 7]
expect scores(even_snow, "CT25@5 CT25@5 CT15@6 CT25@7").map(it => it.tests) == [5, 0, 0]
