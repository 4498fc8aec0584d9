import ./helpers { mid, output_of, recorded }

// Returns the rows for mid, without the header.
fn rows(trace: Str) -> List<Text> {
  output = output_of(print => write(recorded(trace), [mid], print))
  output.lines()[1..].map(line => "{line}")
}

test "each kind of tick has its column" {
  trace =
    "0 release mid 1; 0 release mid 2; 0 switch mid; 2 finish mid 1; 3 switch high; 6 enter t;"
      + "10 exit t; 10 switch low; 10 lock low a; 16 switch mid; 16 wait mid a; 16 switch low;"
      + "21 timeout mid a; 21 switch idle; 28 gap; 36 state open mid 2; 36 resume mid;"
      + "36 sleep mid dma; 36 switch idle; 45 end"
  expect rows(trace)
    == ["mid,1,met,0,2,2,true,2,0,0,0,0,0,0,0,0", "mid,2,missed,0,45,45,false,1,2,3,4,5,6,7,8,9"]
}

test "a backlog shares its ticks, and is forgotten once it has cleared" {
  trace =
    "0 release mid 1; 0 switch mid; 2 switch high; 3 release mid 2; 5 switch mid; 6 release mid 3;"
      + "7 finish mid 1; 9 finish mid 2; 12 finish mid 3; 20 release mid 4; 21 finish mid 4"
  expect rows(trace) == [
    "mid,1,met,0,7,7,true,4,0,3,0,0,0,0,0,0",
    "mid,2,met,3,9,6,true,2,2,2,0,0,0,0,0,0",
    "mid,3,met,6,12,6,true,3,3,0,0,0,0,0,0,0",
    "mid,4,met,20,21,1,true,1,0,0,0,0,0,0,0,0",
  ]
}
