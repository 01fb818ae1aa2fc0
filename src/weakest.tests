import ./orchard { Bloom }
import ./samples { block, crab, variety }

test "each uncovered tree is listed with its reason, however few covered ones are asked for" {
  var site =
    block([6], 2, [variety("Cox", 0, [1, 2]), variety("Gala", 0, []), variety("Fuji", 0, [])])
  site.varieties[2].blooms[1] = Bloom { first: 41, last: 50 }
  made = Plan(site, [some(2), some(0), some(1), some(1), some(1), none])
  expect text(made, 0) == """
    Not covered:
    Row  Spots  Variety  Why
    1    1      Fuji     too little bloom overlap with Cox in late
    1    2      Cox      pollination.csv lists no donor for it
    1    4-5    Gala     no Cox within reach

    """
}

test "covered trees are ranked by donors, then overlap, then distance" {
  var site = block([6], 4, [crab([1, 2]), variety("Gala", 0, []), variety("Fuji", 0, [])])
  site.varieties[2].blooms[0] = Bloom { first: 19, last: 25 }
  site.add_row("2", 10_000, 0, 100, 3)
  made = Plan(site, [none, some(1), some(0), some(2), some(1), none, some(0), some(2), some(0)])
  expect text(made, 10) == """
    Covered, with the least to spare:
    Row  Spot  Variety  Donors  Overlap  Nearest
    1       4  Fuji          1   2 days   2.00 m  Crab, row 1, spot 3
    1       5  Gala          1  11 days   4.00 m  Crab, row 1, spot 3
    1       2  Gala          1  11 days   2.00 m  Crab, row 1, spot 3
    2       2  Fuji          2   2 days   1.00 m  Crab, row 2, spot 1

    """
}
