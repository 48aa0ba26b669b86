test from_typed {
  "1"                         => Plot.numbered(1)
  "999"                       => Plot.numbered(999)
  " 027 "                     => Plot.numbered(27)
  "0000000000000000000000027" => Plot.numbered(27)
  "0"                         => none
  "1000"                      => none
  "2.5"                       => none
  "-4"                        => none
  "+4"                        => none
  "2 7"                       => none
  "1e2"                       => none
  "abc"                       => none
  ""                          => none
  "18446744073709551643"      => none
}

test "a surprise can be any numbered garden but this one" {
  here = each(Plot.classic, :numbered(1), :numbered(27), :numbered(999))
  expect List.filled_by(here.surprise_count(), roll => here.surprise(roll))
    == List.filled_by(999, at => Plot.numbered(at + 1)).filter(plot => plot != here)
}
