import random

const header = "machine cores=2 cache=32K line=64 miss=15ns\ncohort max=8 wait=1ms\n"

fn mistake_in(text: Str) -> Text {
  _ = parse(text) catch e { return e.text() }
  "no mistake"
}

test "every part of the format is read" {
  parsed = parse(
    header + """
      # A comment, and then a blank line.

      stage parse code=65 work=3us  # Code is rounded up to whole lines.
      stage log exclusive wait=2s work=800ns code=1M gather=0ns
      path get weight=9 parse log parse
      path ping log
      """
  )

  expect parsed == Service {
    cores: 2,
    cache: CacheModel { lines: 512, line_bytes: 64, miss_time: 15 },
    max_cohort: 8,
    stages: [
      Stage {
        name: "parse",
        code_lines: 2,
        work: 3000,
        wait_limit: 1_000_000,
        is_exclusive: false,
      },
      Stage {
        name: "log",
        code_lines: 16384,
        work: 800,
        wait_limit: 2_000_000_000,
        gather_time: 0,
        is_exclusive: true,
      },
    ],
    paths: [
      RequestPath { name: "get", weight: 9, route: [0, 1, 0] },
      RequestPath { name: "ping", weight: 1, route: [1] },
    ],
  }
}

test "a missing or misplaced line is refused" {
  expect mistake_in("") == "there's no machine line"
  expect mistake_in("machine cores=1 cache=1 line=1 miss=0ns") == "there's no cohort line"
  expect mistake_in(header) == "there's no path line"
  expect mistake_in("stage a") == "line 1: the machine and cohort lines must come before the stages"
  expect mistake_in(header + "machine") == "line 3: there's already a machine line"
  expect mistake_in(header + "cohort") == "line 3: there's already a cohort line"
  expect mistake_in("cores 4") == "line 1: expected machine, cohort, stage or path"
}

test "a bad setting is refused" {
  expect mistake_in("machine cores=0") == "line 1: cores can't be 0"
  expect mistake_in("machine cores=-1") == "line 1: cores must be a whole number"
  expect mistake_in("machine cores=9999999999") == "line 1: cores is too large"
  expect mistake_in("machine cores=1 cores=2") == "line 1: cores is set twice"
  expect mistake_in("machine cores=1") == "line 1: cache= is missing"
  expect mistake_in("machine cores=1 cache=3us")
    == "line 1: cache must be a size such as 512 or 24K"
  expect mistake_in("machine cores=1 cache=100 line=64 miss=1ns")
    == "line 1: cache must be a whole number of lines"
  expect mistake_in("cohort max=1 wait=5") == "line 1: wait must be a time such as 800ns or 3us"
  expect mistake_in("cohort max=1 wait=9999999999s") == "line 1: wait is too large"
  expect mistake_in("cohort max=1 wait=5us min=1") == "line 1: unknown setting min"
}

test "a bad stage or path is refused" {
  start = header + "stage a code=1K work=1us\n"
  expect mistake_in(start + "stage code=1K work=1us") == "line 4: the stage has no name"
  expect mistake_in(start + "stage a") == "line 4: there's already a stage named a"
  expect mistake_in(start + "stage b code=1K work=0us") == "line 4: work can't be 0"
  expect mistake_in(start + "stage b code=1K work=1us exclusiv")
    == "line 4: unexpected word exclusiv"
  expect mistake_in(start + "stage b code=1K work=1us gather=5")
    == "line 4: gather must be a time such as 800ns or 3us"
  expect mistake_in(start + "stage b code=1K work=1us gather=9999999999s")
    == "line 4: gather is too large"
  expect mistake_in(start + "path p") == "line 4: the path p has no stages"
  expect mistake_in(start + "path p a b") == "line 4: no stage above is named b"
  expect mistake_in(start + "path p weight=0 a") == "line 4: weight can't be 0"
  expect mistake_in(start + "path p a\npath p a") == "line 5: there's already a path named p"
}

// Returns a stage's name, whether it's urgent and whether it's exclusive.
fn marks_of(line: Str) -> (Text, Bool, Bool) {
  stage = parse(header + "{line}\nstage last code=0 work=1us\npath p last").stages[0]
  (stage.name, stage.is_urgent, stage.is_exclusive)
}

test "a stage may be marked urgent anywhere after its name, but only once" {
  expect marks_of("stage a urgent code=0 work=1us") == ("a", true, false)
  expect marks_of("stage a code=0 urgent work=1us exclusive") == ("a", true, true)
  expect marks_of("stage a exclusive code=0 work=1us urgent") == ("a", true, true)
  expect mistake_in(header + "stage a urgent code=0 work=1us urgent")
    == "line 3: unexpected word urgent"
}

test "a stage that's only named urgent isn't marked" {
  expect marks_of("stage urgent code=0 work=1us") == ("urgent", false, false)
  expect marks_of("stage code=0 work=1us urgent") == ("urgent", false, false)
  expect marks_of("stage urgent code=0 work=1us urgent") == ("urgent", true, false)
}

test "a path may share a stage's name only if it visits that stage" {
  start = header + "stage a code=0 work=1us\nstage b code=0 work=1us\n"
  expect parse(start + "path a b a").paths == [RequestPath { name: "a", weight: 1, route: [1, 0] }]
  expect mistake_in(start + each("path a b", "path a"))
    == "line 5: the path needs a name of its own, as a is a stage that it never visits"
}

// There are few names, so a path often has that of a stage above it or below it.
test "a path visits the stages after its name, and any stage above it that has its name" (
  seed: Int,
) {
  var rng = random.new(seed), names: List<Text> = ["a", "b", "c", "d"]
  rng.shuffle(edit names)
  stage_lines = names.map(name => "stage {name} code=0 work=1us\n")
  above = rng.between(1, names.size)
  route: List<StageId> = List.filled_by(rng.between(1, 4), _ => rng.below(above))
  for id, name in names {
    var words = [name] + route.map(stage => names[stage])
    words.insert(rng.between(0, words.size), "weight=2")
    path_line = "path {words.join(" ")}\n"
    text = header + stage_lines[..above].join("") + path_line + stage_lines[above..].join("")
    if id >= above or route.has(id) {
      expect parse(text).paths == [RequestPath { name, weight: 2, route }]
    } else {
      expect parse(text) fails Invalid { line_number, .. } and line_number == above + 3
    }
  }
}

// All of Unicode's White_Space, apart from the line feed.
const spaces = "\t\u{b}\u{c}\r \u{85}\u{a0}\u{1680}\u{2028}\u{2029}\u{202f}\u{205f}\u{3000}"
  + "\u{2000}\u{2001}\u{2002}\u{2003}\u{2004}\u{2005}\u{2006}\u{2007}\u{2008}\u{2009}\u{200a}"

test "any white space separates words as a plain space does, and ends no line or comment" {
  text = header + " \n stage a  code=1K work=1us urgent \n # path q a\npath p a weight=2 a # a\n"
  for space in spaces.chars {
    spaced = text.replace(" ", "{space}")
    expect parse(spaced) == parse(text)
    expect mistake_in(spaced + "path{space}a") == mistake_in(text + "path a")
  }
}

test "damaged text is read or refused, without a panic" (position: u16, inserted: Text) {
  text = header + "stage a code=1K work=1us wait=9us exclusive\npath p weight=2 a a\n"
  at = Int(position) % text.size
  _ = mistake_in(text[..at] + inserted + text[at + 1..])
}

test "the ideal rate is set by the cores, or by an exclusive stage" {
  paths = "stage b code=0 work=1us\npath long a b\npath short weight=3 a"
  expect parse(header + "stage a code=0 work=1us\n" + paths).ideal_rate() == 1_600_000.0
  expect parse(header + "stage a code=0 work=1us exclusive\n" + paths).ideal_rate() == 1_000_000.0
}
