test folder {
  "ep"      => "ep"
  "ep/"     => "ep"
  "/"       => "/"
  "a//ep//" => "a//ep"
}

test file_in {
  "ep", "1.txt"      => "ep/1.txt"
  "ep/", "1.txt"     => "ep/1.txt"
  "/", "1.txt"       => "/1.txt"
  "a//ep//", "1.txt" => "a//ep//1.txt"
}

test taken {
  "ep"              => "ep"
  "ep/"             => "ep"
  "ep/001.pgm"      => "ep/001.pgm"
  "ep//001.pgm"     => "ep/001.pgm"
  "a//ep///001.pgm" => "a/ep//001.pgm"
}
