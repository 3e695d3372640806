test parse {
  "12"         => 12
  "0,25"       => 0.25
  "0.25"       => 0.25
  "-1,5"       => -1.5
  "1,200"      => 1.2
  "0.125"      => 0.125
  "1234.125"   => 1234.125
  "0,000001"   => 0.000001
  "1000000000" => 1_000_000_000
}

test "a point that may separate thousands is refused" {
  expect parse(each("1.200", "12.000", "-120.500")) fails :ambiguous
}

test "anything but a plain decimal number is refused" {
  word = each("", "-", "--1", "1.", ",5", "1.200,5", "1,2,3", "1e3", "nan", "12s", "1 2")
  expect parse(word) fails :not_a_number
}

test "a number is never rounded or cut down to fit" {
  expect parse("0,0000001") fails :too_precise
  expect parse(each("1000000000,1", "-1000000001", "99999999999999999999")) fails :too_large
}

test show {
  12, :comma, 0   => "12"
  120, :comma, 1  => "120,0"
  0.25, :point, 1 => "0.25"
  -0.5, :comma, 3 => "-0,500"
}

test places {
  10    => 0
  0.5   => 1
  0.025 => 3
}

test "what is shown reads back the same" (millionths: i32, padding: u8) {
  value = Number.units(millionths)
  expect parse(show(value, :comma, padding % 7)) == value
}

test "digits mean what they do on paper, with either mark" (whole: u32, fraction: u32, mark: Mark) {
  count = each(1..=6)
  digits = Int(fraction) % 10.pow(count)
  word = "{whole}{mark.symbol}{digits.zero_pad(count)}"
  millionths = Int(whole) * 1_000_000 + digits * 10.pow(6 - count)
  if mark is :point and count == 3 and 1 <= whole <= 999 {
    expect parse(word) fails :ambiguous
  } else if millionths > 1_000_000_000_000_000 {
    expect parse(word) fails :too_large
  } else {
    expect parse(word).units == millionths and parse("-{word}").units == -millionths
  }
}
