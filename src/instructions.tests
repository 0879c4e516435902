import ./samples { egusi, number }

test "steps are printed in a workable order, with each portion measured for the pot" {
  var written = egusi()
  written.steps.reverse()
  expect print(Workable.of(written), number("1 1/2")) == """
    Egusi soup
    Pot size: 1 1/2

    Ingredients
    - 750 g beef
    - 4 1/2 onions
    - 2 1/4 cups egusi

    Step 1
    - 750 g beef
    - 1 1/2 onions (1/3 of the total)
    Make the stock.
    Makes: stock

    Step 2
    - 2 1/4 cups egusi
    - 3 onions (2/3 of the total)
    - 1/2 of the stock from step 1
    Make the paste.
    Makes: paste

    Step 3
    - all the paste from step 2
    - 1/2 of the stock from step 1
    Make the soup.
    Serve: soup

    """
}

test "the largest amount is printed exactly in the largest pot" {
  var written = egusi()
  written.ingredients[1].amount = number("1000000000")
  expect print(Workable.of(written), number("1000")).contains("- 666666666666 2/3 onions (2/3")
}
