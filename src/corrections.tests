import ./helpers { wordings }

test "either half is rewritten in its own style" {
  expect wordings("Five Thousand Dollars ($5,500.25)") == [
    "Five Thousand Dollars ($5,000.00)",
    "Five Thousand Five Hundred Dollars and Twenty-Five Cents ($5,500.25)",
  ]
  expect wordings("Rs. 5,50,000/- (Rupees Fifty Thousand Only)") == [
    "Rs. 50,000/- (Rupees Fifty Thousand Only)",
    "Rs. 5,50,000/- (Rupees Five Lakh Fifty Thousand Only)",
  ]
  expect wordings("one third (33%)") == ["one third (33 1/3%)", "thirty-three percent (33%)"]
}

test "the cents of a check are replaced with the rest of its words" {
  expect wordings("Five Thousand Dollars and 00/100 Cents ($5,100.00)") == [
    "Five Thousand Dollars and 00/100 Cents ($5,000.00)",
    "Five Thousand One Hundred and 00/100 Dollars ($5,100.00)",
  ]
}

test "a currency's code stays" {
  expect wordings("five dollars USD ($6)")[1] == "six dollars USD ($6)"
  expect wordings("five dollars and 00/100 USD ($6)")[1] == "six and 00/100 dollars USD ($6)"
}

test "an m that needed the old words to be a million is written out" {
  expect wordings("half a million shares (0.4m)")[1] == "four hundred thousand shares (400,000)"
  expect wordings("two million (2.55m)")[1] == "two million five hundred fifty thousand (2.55m)"
  expect wordings("two million (3m)")[1] == "three million (3m)"
}

test "units" {
  expect wordings("five (6) percent") == ["five (5) percent", "six (6) percent"]
  expect wordings("five ($6)") == ["five ($5)", "six ($6)"]
  expect wordings("five dollars (€5)") == ["five dollars ($5)", "five euros (€5)"]
  expect wordings("fifty cents ($1.60)")
    == ["fifty cents ($0.50)", "one dollar and sixty cents ($1.60)"]
}

test "one in five is corrected as a fraction is" {
  expect wordings("One in five (12.5%)")
    == ["One in five (20.0%)", "Twelve and one half percent (12.5%)"]
  expect wordings("one in five (5) percent") == ["one in five (20) percent", "five (5) percent"]
  expect wordings("one in a thousand (0.001%)")[0] == "one in a thousand (0.100%)"
}

test "qualifiers" {
  expect wordings("six (over$7)")[1] == "over seven (over$7)"
  expect wordings("2,900 (over three thousand)")
    == ["over 3,000 (over three thousand)", "2,900 (two thousand nine hundred)"]
  expect wordings("Over five (4) years") == ["Over five (over 5)", "Four (4)", "Over four (4)"]
}

test "ambiguous digits get a wording for each meaning" {
  expect wordings("two dollars ($1.500)") == [
    "two dollars ($2)",
    "one thousand five hundred dollars ($1,500)",
    "one dollar and fifty cents ($1.50)",
  ]
  expect wordings("fifteen hundred (1.500)") == ["fifteen hundred (1,500)", "one point five (1.5)"]
}

test "emphasis is neither copied nor left open" {
  expect wordings("over **five million** (4,000,000)")[..2]
    == ["over **five million** (over 5,000,000)", "**four million** (4,000,000)"]
}

expect wordings("over-five dollars ($4)")[0] == "over-five dollars (over $5)"
