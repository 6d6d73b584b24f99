# Widths in pixels. A later line overrides an earlier one.

font body height=28 {
  range " " "~" 11.8
  range A Z 13.6
  chars " .,:;'!Iijl" 5.6
  chars "frt" 7.8
  chars "MWmw" 18.4
  range 가 힣 20
}

font small height=18 {
  range " " "~" 7.6
  chars " .,:;'!Iijl" 3.6
  range 가 힣 13
}

font title height=40 {
  range " " "~" 17.2
  range A Z 20.4
  chars " .,:;'!Iijl" 8.4
  chars "MWmw" 27.6
  range 가 힣 30
}
