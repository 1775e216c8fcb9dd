import ./style

test "with no exceptions, it's “an” before just the five vowels" {
  for byte in "abcdefghijklmnopqrstuvwxyz0123456789".bytes {
    expected: Article = if "aeiou".has(byte) { :an } else { :a }
    expect Articles.new().before("{Char(byte)}x") == expected
    expect Articles.new().before("*{Char(byte).upper_ascii()}x*") == expected
  }

  expect Articles.new().before(each("", "&")) == :a
}

test "the longest start that matches wins, whatever its capitals and its place in the list" {
  lines: List<Text> = ["a UNI", "An unin", "a  uninuclear", "a one-", "an\t8"]
  listed = if each(true, false) { lines } else { lines.reversed() }
  house = style.parse("[articles]\n{listed.join("\n")}")
  phrases = ["un", "Unit", "UNINFORMED", "uninuclear cell", "one\u{2011}off", "onerous", "£8", "18"]
  expect phrases.map(phrase => house.articles.before(phrase).name).join(" ")
    == "an a an a a an an a"
}

test "the built-in style knows “a use”, “a using” and “an hour”" {
  house = style.built_in()
  expect ["used", "using", "hourly", "usher"]
      .map(phrase => house.articles.before(phrase).name)
      .join(" ")
    == "a a an an"
}
