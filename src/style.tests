import ./verbs { Form }

test "each section is read" {
  style = parse("""
    # A comment.
    [Sentences]
    max words = 12

    [abbreviations]
    e.g.
    Dr
    op. cit.
    gov’t.
    [phrases]
    In  Order To = to | so you can
    synergy
    [participles]
    Smitten
    [not passive]
    self-employed
    """)
  expect style.max_words == 12
  expect style.abbreviations == ["e.g.", "Dr.", "op.", "op. cit.", "gov't."]
  expect style.phrases_starting_with("in") == ["in order to"]
  expect style.simpler_than("IN order\nto") == ["to", "so you can"]
  expect style.phrases_starting_with("synergy") == ["synergy"]
  expect style.simpler_than("synergy").is_empty()
  expect style.participles.has("smitten") and style.not_passive.has("self-employed")
}

test "an empty file has the usual limit, and one saved on Windows is read" {
  expect parse("").max_words == 25
  expect parse("\u{feff}[sentences]\r\nmax words = 9\r\n").max_words == 9
}

test "a mistake is reported with its line" {
  (text, problem) = each(
    ("\npurchase = buy", Problem.no_section),
    ("\n[jargon]", Problem.unknown_section),
    ("[sentences]\nmax words = 0", Problem.bad_limit),
    ("[sentences]\nmax words = 99999999999999999999", Problem.bad_limit),
    ("[sentences]\nmin words = 5", Problem.bad_limit),
    ("[abbreviations]\ne.g., i.e.", Problem.bad_abbreviation),
    ("[abbreviations]\n.", Problem.bad_abbreviation),
    ("[phrases]\n= buy", Problem.bad_phrase),
    ("[phrases]\npurchase = buy |", Problem.blank_suggestion),
    ("[verbs]\nget, gets, getting", Problem.bad_verb),
    ("[verbs]\nget, gets, getting, got, gotten, gat", Problem.bad_verb),
    ("[verbs]\nget, gets, getting, got,", Problem.bad_verb),
    ("[verbs]\nget, , getting, got", Problem.bad_verb),
    ("[verbs]\nget, gets, getting, got.", Problem.bad_verb),
    ("[verbs]\nget gets getting got", Problem.bad_verb),
    ("[verbs]\nfind out, finds out, finding out, found out", Problem.bad_verb),
    ("[articles]\nthe hour", Problem.bad_article),
    ("[articles]\nan", Problem.bad_article),
    ("[articles]\nan hour long", Problem.bad_article),
    ("[articles]\nan hour,heir", Problem.bad_article),
    ("[articles]\nan -", Problem.bad_article),
    ("[not passive]\nfed up", Problem.not_one_word),
  )
  expect parse(text) fails BadLine(bad) and bad == BadLine { number: 2, problem }
}

test "a phrase can't be listed twice" {
  expect parse("[phrases]\nobtain = get\nObtain = buy") fails BadLine {
    number: 3,
    problem: :repeated_phrase,
  }
}

test "a verb's participle is its past form, unless it's given" {
  house = parse("[Verbs]\nget,gets , getting,\tgot\nbegin, begins, beginning, began, begun")
  expect Form.all.filter_map(form => house.verbs.in_form("get", form))
    == ["get", "gets", "getting", "got", "got"]
  expect Form.all.filter_map(form => house.verbs.in_form("begin", form))
    == ["begin", "begins", "beginning", "began", "begun"]
}

test "a plain form can't be listed twice, but it can be another verb's past" {
  find = "[verbs]\nfind, finds, finding, found"
  expect parse("{find}\nFind, finds, finding, finded") fails BadLine {
    number: 3,
    problem: :repeated_verb,
  }

  expect parse("{find}\nfound, founds, founding, founded").verbs.in_form("found", :past)
    == "founded"
}

test "a start can't be listed twice, with either article" {
  expect parse("[articles]\nan hour\n{each("a", "an")} HOUR") fails BadLine {
    number: 3,
    problem: :repeated_start,
  }
}

test "the built-in style is valid" { expect built_in().simpler_than("purchase") == ["buy"] }

test "any line is either read or refused" (section: Section, line: Text) {
  _ = parse("{section.heading}\n{line}") catch BadLine(_) { Style {} }
}
