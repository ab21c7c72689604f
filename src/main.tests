import server/scenarios { run_command }

fn rules_from(words: Str) -> Rules { cli.parse<Rules>("weighbridge", words.words().list()) }

test "the thresholds have the defaults in README.md" {
  expect rules_from("") == Rules {
    tolerance: 20,
    period: 3s,
    silence: 1s,
    near_zero: 200,
    clear: 500ms,
    min_truck: 1000,
    grace: 0s,
  }
}

test "each option sets its own threshold" {
  expect rules_from("--tolerance 1 --settle 9s --silence 2s --near-zero 3 --clear 4s --min-truck 5")
    == Rules { tolerance: 1, period: 9s, silence: 2s, near_zero: 3, clear: 4s, min_truck: 5 }
  expect rules_from("--grace 6s") == Rules { grace: 6s }
}

test "settings that would undo a rule are refused" with scenarios {
  (words, reason) = each(
    ("--tolerance=-1", "--tolerance can't be negative"),
    ("--silence 0s", "--silence has to be more than zero"),
    ("--settle 999ms", "--silence can't be longer than --settle"),
    ("--near-zero=-1", "--near-zero can't be negative"),
    ("--min-truck 200", "--min-truck has to be more than --near-zero"),
    ("--grace -1s", "--grace has to be a length of time"),
    ("--interval 19ms", "--interval has to be at least 20ms"),
    ("--keep 19ms", "--keep has to be at least 20ms"),
    ("gate:stock:request", "two listeners have the same name"),
    ("a,b:stock:trade", "a trade port's name may have only"),
    ("a.b:stock:trade", "a trade port's name may have only"),
    ("büro:stock:trade", "a trade port's name may have only"),
  )

  scenarios.run(main, autostart: false, () => {
    ended = run_command("serve --scale scale --ports run --records run {words} gate:display:stream")
    expect ended.exit_code == 2 and ended.stderr.contains(reason)
  })
}

test "only a trade port's name is limited" {
  spec =
    Spec.read(each("a,b:stock:request", "Gate_2-a:display:trade")) else panic("it's a listener")
  expect Specs.of([spec]) is not none
}
