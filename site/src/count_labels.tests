import test_tabs { css }
import ./helpers { lines, open_with, style_switch }

test "a count isn't added to the money, and is restyled like any count" with test_tabs {
  tab = open_with(
    lines(
      "No. of transactions: 1,25,000 / Gross Rs. 5,00,000 / Number of refunds: 12"
        + " / Less: fees Rs. 10,000 / Net Rs. 4,90,000"
    )
  )
  expect tab.texts(css(".amounts .value")) == ["₹5,00,000", "₹10,000", "₹4,90,000"]
  expect tab.texts(css(".asides li")) == ["Count 1,25,000", "Count 12"]
  expect tab.texts(css(".summary")) == ["3 amounts, no questions"]
  expect tab.texts(css(".check")) == ["Adds up"]
  tab.click(style_switch)
  expect tab.value("Letter") == lines(
    "No. of transactions: 125,000 / Gross Rs. 500,000 / Number of refunds: 12"
      + " / Less: fees Rs. 10,000 / Net Rs. 490,000"
  )
  expect tab.texts(css(".check")) == ["Adds up"]
}
