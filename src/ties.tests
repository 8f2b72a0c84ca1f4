// Of recipes that are equally near, she gets the one that changes least.
import ./samples { mix_of, shelf_without }
import ./simplest
import ./substitute

test "wollastonite that's in stock isn't swapped for whiting, for no gain" {
  original = mix_of([
    ("Potash feldspar", 35),
    ("Nepheline syenite", 5),
    ("Silica", 30),
    ("Wollastonite", 20),
    ("Kaolin", 10),
  ])
  expected = mix_of([
    ("Potash feldspar", 36.57),
    ("Silica", 28.98),
    ("Wollastonite", 20),
    ("Kaolin", 10),
    ("Soda feldspar", 4.45),
  ])
  shelf = shelf_without(["Nepheline syenite"])
  expect substitute.find(original, shelf).weights == expected
  expect simplest.find(original, shelf, Map()).weights == expected
}
