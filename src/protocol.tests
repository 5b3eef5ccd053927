import ./quantity { Millionths }

test "an amount is written as exactly itself" (amount: Amount) {
  written = json_number(amount) else panic("{amount} wasn't written")
  expect Millionths.read(written.text()) == amount
}

expect json_number(1000)?.text() == "1000"
expect json_number(0.000001)?.text() == "0.000001"
expect json_number(100.5)?.text() == "100.5"
