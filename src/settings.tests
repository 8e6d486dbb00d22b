test "a division's own settings replace the general ones, in any order" {
  discards = each<List<Text>>(["1", "fast=0"], ["fast=0", "1"])
  penalties = each<List<Text>>(["DNF=7", "DSQ=8", "FAST:dnf=3"], ["FAST:dnf=3", "DSQ=8", "DNF=7"])
  settings = settings_from(discards, penalties)
  expect settings.scoring_for("Fast")
    == Scoring { discards: 0, penalties: Map.of_pairs([(:dnf, 3), (:dsq, 8)]) }
  expect settings.scoring_for("Slow")
    == Scoring { discards: 1, penalties: Map.of_pairs([(:dnf, 7), (:dsq, 8)]) }
}

test "a division's value for DSQ carries over only if nothing gives one for DNE" {
  expect settings_from([], ["DSQ=8", "A:DSQ=12"]).scoring_for("A").penalty(:dne, 4) == 12
  expect settings_from([], ["DNE=9", "A:DSQ=12"]).scoring_for("A").penalty(:dne, 4) == 9
  expect settings_from([], ["DNE=9", "A:DNE=6"]).scoring_for("A").penalty(:dne, 4) == 6
  expect settings_from([], ["B:DNE=9", "B:DSQ=12"]).scoring_for("A").penalty(:dne, 4) == 5
}

fn expect_setting_for(name: Str) {
  settings = settings_from(["{name}=2"], ["{name}:DNF=3"])
  expect settings.scoring_for(name) == Scoring { discards: 2, penalties: Map.of_pairs([(:dnf, 3)]) }
  expect settings.scoring_for(each<Str?>(none, "{name}x")) == Scoring {}
  expect settings.unknown_name([name]) is none
}

test "a name may look like a setting" {
  expect_setting_for(each("PY<=1100", "10:30 start", "DNF", "A:DSQ=5", "1", "=", ":"))
}

test "a name is any text" (name: Text) { expect_setting_for(name) }

test "the same setting can't be given twice, even with the same value" {
  expect settings_from(["Fast=1", "2", "fast=1"], []) fails BadSetting {
    message: "--discards was given twice for fast",
  }

  expect settings_from([], ["Fast:DNF=3", "DNF=3", "FAST:dnf=3"]) fails BadSetting {
    message: "--penalty: DNF was given twice for FAST",
  }
}

test "a setting that can't be read is refused" {
  discards = each("", "A", "A=", "A=-1", "A=1.5", "A:1", "A=99999999999999999999")
  expect settings_from([discards], []) fails BadSetting { .. }

  penalty = each("", "A:DNF", "A=DNF", "A:=3", "A=DNF=3", "A:RDG=3", "A:DNF=0", "DNF=3:A")
  expect settings_from([], [penalty]) fails BadSetting { .. }
}
