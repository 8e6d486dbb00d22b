import ./helpers { read_entries, read_rows, read_times }

test "a sail number or a longer word that starts like a code gets no warning" {
  fleet = read_entries("sail,handicap\nNSC 7,1\n")
  times = "race,sail,elapsed,note\n1,NSC 7,1:00:00,{each("Retrieved a mark", "Dnešní vítr")}\n"
  division = Division { name: none, fleet, races: read_times(times, fleet) }
  expect unapplied_rulings([read_rows(times, [])], ["race", "sail", "elapsed"], [division])
    .is_empty()
}
