// The verbs that a house style lists. No form is ever guessed from a word's spelling.
import ./words

// These are in the order that a house style gives them, which is also the order they're offered in.
pub type Form = plain | s_form | ing_form | past | participle

// It has a spelling for each form.
pub type Verb = [Text; 5]

pub type Verbs { by_plain_form: Map<Text, Verb> = Map() }

pub fn Verbs.new() -> Verbs { Verbs {} }

// Returns false if its plain form is already listed.
pub fn Verbs.add(edit self, take verb: Verb) -> Bool {
  plain = words.fold(verb[0])
  if @by_plain_form.has(plain) { return false }
  @by_plain_form[plain] = verb
  true
}

// Returns the phrase with its first word in this form. Any phrase has a plain form, which is
// itself, but it only has the others if that word is a listed verb's plain form.
pub fn Verbs.in_form(self, phrase: Str, form: Form) -> Text? {
  if form is :plain { return phrase }
  place = try words.find(phrase).first()
  word = place.of(phrase)
  verb = try @by_plain_form.get(words.fold(word))

  // The verb's own capitals, as in "OKed", are only used if the phrase has them too.
  spelled: Text = if word == verb[0] {
    verb[Int(form)]
  } else {
    words.with_capitals_of(word, words.fold(verb[Int(form)]))
  }

  "{phrase[..place.start]}{spelled}{phrase[place.end..]}"
}

// Returns each different result once, in the order of the phrases and then of the forms.
pub fn Verbs.in_forms(self, phrases: [Text], forms: [Form]) -> List<Text> {
  claim every each in result {
    any phrase in phrases {
      any form in forms { @in_form(phrase, form) == each }
    }
  }

  claim every phrase in phrases {
    every form in forms {
      if @in_form(phrase, form) is some(spelled) { result.has(spelled) }
    }
  }

  claim every i in 0..result.size {
    every j in 0..i { result[i] != result[j] }
  }

  var found = List<Text>()
  for phrase in phrases {
    for form in forms {
      if @in_form(phrase, form) is some(spelled) and not found.has(spelled) { found.push(spelled) }
    }
  }

  found
}
