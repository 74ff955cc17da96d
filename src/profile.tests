import io
import system { FakeDisk }

with Fs, Disk, FileInfo, FileControl = FakeDisk.new()

fn read_file(contents: Str) -> Profile {
  io.save("profile.csv", contents)
  var estimates = Profile()
  sheet.each_row("profile.csv", columns, cells => estimates.add_row(cells))
  estimates
}

test "a profile is written in its order, with plain powers and no other columns" {
  estimates = read_file("""
    power_mw,state,component,note
    900.0,fast,cpu,from the data sheet
    0.000,off,"screen",
     30 , idle , cpu ,
    12.34567,"scan ""fast"" twice","wifi, 5 GHz",never used
    1e2,half; dim,screen,
    """)
  expect estimates.text() == """
    component,state,power_mw
    cpu,fast,900
    screen,off,0
    cpu,idle,30
    "wifi, 5 GHz","scan ""fast"" twice",12.34567
    screen,half; dim,100

    """
}

test "a profile with no states is just its header" {
  expect Profile().text() == "component,state,power_mw\n"
}

const odd_pieces: [Str] = [
  "",
  " ",
  "\t",
  ",",
  "\"\"",
  "\n",
  "\r",
  "\r\n",
  "\u{feff}",
  "\u{1b}",
  "=",
  "é",
]

test "a name comes back as it was read, whatever is in it" {
  odd = "{each(odd_pieces)}{each(odd_pieces)}"
  name = each("{odd}a", "a{odd}b", "a{odd}")
  estimates = read_file("component,state,power_mw\n\"{name}\",\"{name}\",5\n")
  expect read_file(estimates.text()) == estimates
}

type Digits = Int where 0 <= it <= 999_999_999_999_999_999
type Places = Int where 9 <= it <= 30

test "an estimate comes back with all of its digits" (digits: Digits, places: Places) {
  estimates = read_file("component,state,power_mw\ncpu,idle,{digits}e-{places}\n")
  (given, returned) = (estimates.states[2], read_file(estimates.text()).states[2])
  expect returned.estimate == given.estimate

  padded = digits.zero_pad(places + 1)
  point = padded.size - places
  expect returned.written == "{padded[..point]}.{padded[point..]}".without_trailing_zeros()
}
