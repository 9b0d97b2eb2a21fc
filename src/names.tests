// Which names are the same: first in examples, then in drawn names, and then for every character.
import random
import ./carryover { next_round }
import ./plans { BuilderPermits, plan }
import ./postponements { Refusal, postpone }
import ./rounds { Application, Category, Count, Round }
import ./samples { built_by, lot, phase, project, summary, town }

// North and South are better than Birch, and the year has room for two of the three.
fn rivals(north: Str, south: Str) -> Round {
  applications = [
    built_by(north, project("North", 90, [phase(10)])),
    built_by(south, project("South", 80, [phase(10)])),
    project("Birch", 50, [phase(10)]),
  ]
  town(applications, years: 2, future_percent: 100, builder_limit: 10)
}

fn has_general(builder: Str, general: Count) -> BuilderPermits {
  BuilderPermits { builder, general, affordable: 0, single_lot: 0 }
}

fn check_one_builder(north: Str, south: Str) {
  round = rivals(north, south)
  expect summary(round) == "North Birch, ; South for builder_limit"

  result = plan(round)
  expect result.schedule[0].builders == [has_general(north, 10)]
  expect result.waiting[0].next_credit == 5
  expect next_round(round).applications.map(it => it.builder else "") == [south]
}

fn check_two_builders(north: Str, south: Str) {
  round = rivals(north, south)
  expect summary(round) == "North South, ; Birch for permits"
  expect plan(round).schedule[0].builders == [has_general(north, 10), has_general(south, 10)]
}

test "a run of white space in a builder's name counts as one space" {
  check_one_builder(
    "Acme Homes",
    each("Acme  Homes", "Acme\tHomes", "Acme\u{a0}Homes", "Acme \u{a0}Homes"),
  )
}

test "a builder's name is the same in capitals, and with any form of i" {
  check_one_builder("Yılmaz Homes", "YILMAZ HOMES")
  check_one_builder("Yılmaz  Homes", "Yilmaz Homes")
  check_one_builder("İpek", "ipek")
  check_one_builder("I\u{307}pek", "IPEK")
  check_one_builder("Großmann", "GROSSMANN")
}

test "a missing space, an accent or an invisible mark makes another builder" {
  check_two_builders("Acme Homes", "AcmeHomes")
  check_two_builders("Peña", "Pena")
  check_two_builders("Ímar", "Imar")
  check_two_builders("Οδός", "ΟΔΟΣ")
  check_two_builders("Acme", "Acme\u{200b}")
}

test "a builder's second single lot is its second however the name is spaced" {
  applications = [
    built_by("Acme Homes", lot("A1", 90)),
    built_by("Acme  Homes", lot("A2", 80)),
    lot("Elm", 10),
  ]
  round =
    town(applications, permits: 2, single_lots: 2, years: 2, future_percent: 100, builder_limit: 10)
  expect summary(round) == "A1 Elm, ; A2 for builder_limit"
}

test "promises stand if two spellings of their builder together exceed its limit" {
  applications = [
    built_by("Acme Homes", project("North", 90, [phase(6, granted: 2027)])),
    built_by("Acme  Homes", project("South", 80, [phase(6, granted: 2027)])),
  ]
  round = town(applications, years: 2, future_percent: 100, builder_limit: 10)
  expect summary(round) == "North South, "
  expect plan(round).schedule[0].builders == [has_general("Acme Homes", 12)]
}

test "a move counts its builder's promises however the name is spaced" {
  applications = [
    built_by("Acme Homes", project("North", 1, [phase(6, sewer: 600, granted: 2027)])),
    built_by("Acme  Homes", project("South", 1, [phase(6, sewer: 600, granted: 2028)])),
  ]
  round = town(applications, sewer: 6000, years: 2, future_percent: 100, builder_limit: 10)
  expect postpone(round, "North", 1, 2028) fails Refusal { reason: :builder_limit, .. }
}

// These tests draw what a name says, and then type it in different ways, so they know the answer
// without comparing any text. No symbol is the same as another, or as several others together.
type Symbol =
  | gap
  | e
  | e_acute
  | e_dot
  | i
  | i_acute
  | i_acute_then_dot
  | i_ogonek
  | double_s
  | sigma
  | hyphen
  | invisible

type Symbols = List<Symbol> where it.size <= 5

const white_space = "\t\n\u{b}\u{c}\r \u{85}\u{a0}\u{1680}\u{2000}\u{2001}\u{2002}\u{2003}\u{2004}"
  + "\u{2005}\u{2006}\u{2007}\u{2008}\u{2009}\u{200a}\u{2028}\u{2029}\u{202f}\u{205f}\u{3000}"

// The four letters, and each again with a dot, since İ may be typed as I and a dot.
const forms_of_i: List<Text> = ["i", "I", "ı", "İ", "i\u{307}", "I\u{307}", "ı\u{307}", "İ\u{307}"]

fn spellings(symbol: Symbol) -> List<Text> {
  match symbol {
    :gap => white_space.char_list().map(space => "{space}")
    :e => ["e", "E"]
    :e_acute => ["é", "É", "e\u{301}", "E\u{301}"]
    :e_dot => ["ė", "Ė", "e\u{307}", "E\u{307}"]
    :i => forms_of_i
    :i_acute => ["í", "Í"] + forms_of_i.map(i => "{i}\u{301}")
    :i_acute_then_dot => ["í\u{307}", "Í\u{307}"] + forms_of_i.map(i => "{i}\u{301}\u{307}")
    :i_ogonek => ["į", "Į", "Į\u{307}"] + forms_of_i.map(i => "{i}\u{328}")
    :double_s => ["ss", "SS", "ß", "ẞ"]
    :sigma => ["σ", "ς", "Σ"]
    :hyphen => ["-"]
    :invisible => ["\u{200b}"]
  }
}

fn typed(symbols: [Symbol], edit rng: random.Rng) -> Text {
  var name = ""
  for symbol in symbols {
    choices = spellings(symbol)
    name.add(choices[rng.below(choices.size)])
  }

  name
}

// What a name says: its words, whatever the gaps around them.
fn words(symbols: [Symbol]) -> List<List<Symbol>> {
  symbols.split_where(it => it is :gap).filter(word => not word.is_empty()).map(word => copy word)
}

// Each year has two permits, and a builder's limit is one.
fn two_permit_town(applications: [Application]) -> Round {
  town(applications, permits: 2, years: 2, future_percent: 100, builder_limit: 1)
}

fn check_as_builders(one: Str, other: Str, is_same: Bool) {
  for category in [Category.general, Category.single_lot] {
    applications = [
      built_by(one, project("North", 1, [phase(1)], category)),
      built_by(other, project("South", 1, [phase(1)], category)),
      project("Birch", 1, [phase(1)], category),
    ]
    year = plan(two_permit_town(applications)).schedule[0]
    expect year.grants.map(it => it.project) == ["North", if is_same { "Birch" } else { "South" }]
    listed: List<Text> = if is_same { [one] } else { [one, other] }
    expect year.builders.map(it => it.builder) == listed
  }

  south = built_by(other, project("South", 1, [phase(1, granted: 2028)]))
  round = two_permit_town([built_by(one, project("North", 1, [phase(1, granted: 2027)])), south])
  expect next_round(round).applications == [south]
  if is_same {
    expect postpone(round, "North", 1, 2028) fails Refusal { reason: :builder_limit, .. }
  } else {
    expect postpone(round, "North", 1, 2028)
      == two_permit_town([built_by(one, project("North", 1, [phase(1, granted: 2028)])), south])
  }
}

fn check_as_projects(one: Str, other: Str, is_same: Bool) {
  alone = two_permit_town([project(one, 1, [phase(1, granted: 2027)])])
  both = two_permit_town([
    project(one, 1, [phase(1, granted: 2028)]),
    project(other, 1, [phase(1, granted: 2028)]),
  ])
  if is_same {
    expect postpone(alone, other, 1, 2028)
      == two_permit_town([project(one, 1, [phase(1, granted: 2028)])])
    expect plan(both) fails :application(_, :repeated_name)
    expect next_round(both) fails :application(_, :repeated_name)
  } else {
    expect postpone(alone, other, 1, 2028) fails Refusal { reason: :no_such_project, .. }
    expect plan(both).schedule[1].grants.map(it => it.project) == [one, other]
    expect next_round(both).applications == both.applications
  }
}

// The two names differ in at most one symbol, which may be missing from either.
test "names are the same just when they say the same, wherever they're compared" (
  before: Symbols,
  after: Symbols,
  seed: u64,
) {
  var rng = random.new(seed)
  names = Symbol.all.map(symbol => before + [symbol] + after) + [before + after]
  for one in names {
    for other in names {
      if words(one).is_empty() or words(other).is_empty() { continue }
      (first, second) = (typed(one, edit rng), typed(other, edit rng))
      check_as_builders(first, second, words(one) == words(other))
      check_as_projects(first, second, words(one) == words(other))
    }
  }
}

fn each_char(inspect: fn(Char)) {
  for code in 0..=0x10ffff {
    if Char.of(u32(code)) is some(char) { inspect(char) }
  }
}

test "white space is the same characters in a blank name, inside a name and at its ends" {
  each_char(char => {
    is_white = white_space.contains("{char}")
    expect is_blank("{char}") == is_white
    expect (name_key("{char}e{char}") == name_key("e")) == is_white
    expect (name_key("e{char}e") == name_key("e e")) == is_white
  })
}

test "every character is the same in either case, and however it's composed" {
  each_char(char => {
    name = "{char}"
    for other in [unicode.upper(name), unicode.lower(name), unicode.nfd(name)] {
      expect name_key(other) == name_key(name)
    }
  })
}

test "the forms of i are the same whatever follows, and no other mark is ignored" {
  each_char(char => {
    key = name_key("i{char}")
    for i in ["I", "ı", "İ"] { expect name_key("{i}{char}") == key }
    expect (key == name_key("i")) == (char == '\u{307}' or char.is_space())
  })
}
