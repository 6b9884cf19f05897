test "an input of whole claims with their own numbers is accepted" {
  check_input(each("", "A,,1\n\nB,,1,note\n"))
}

test "an input whose claims couldn't be followed is refused" {
  expect check_input("A,,1\nB,1\n") fails BadInput { message: "line 2: expected CLAIM,ITEM,CENTS" }
  expect check_input("A,,1\nA,,2\n") fails BadInput { message: "claim A is there more than once" }
  expect check_input("A,door,1\n") fails BadInput {
    message: "claim A is already split: its ITEM has to be empty",
  }
}
