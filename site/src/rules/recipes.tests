import ./dataset
import ./draft { Draft }

test "every example can be read" {
  expect Draft(each(Recipe.all).formula, dataset.sample().features).mistake is none
}
