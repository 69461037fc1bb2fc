// Reads the text that describes a service. README.md gives the format.
import unicode
import ./service { CacheModel, Count, Nanos, Positive, RequestPath, Service, Stage, StageId }

// There's no line number if the mistake is that a line is missing.
pub data Invalid { line_number: Int?, message: Text }

pub Invalid is Shown {
  fn text(self) -> Text {
    if @line_number is some(number) { "line {number}: {@message}" } else { @message }
  }
}

data Mistake { message: Text }

// One line of the file, such as "stage log code=8K work=1us exclusive". Each setting is removed as
// it's read, so any that's left over is unknown.
type Line { keyword: Str, words: List<Str>, settings: Map<Text, Str> }

// What a setting measures, and how it's written.
table Quantity | hint: Str {
  number       | "a whole number"
  bytes        | "a size such as 512 or 24K"
  time         | "a time such as 800ns or 3us"
}

table unit_size(quantity: Quantity, unit: Str) -> Int? {
  :number or :bytes | ""   => 1
  :bytes            | "K"  => 1024
  :bytes            | "M"  => 1024 * 1024
  :time             | "ns" => 1
  :time             | "us" => 1000
  :time             | "ms" => 1_000_000
  :time             | "s"  => 1_000_000_000
  _                 | _    => none
}

// The lines that have been read so far.
type Draft {
  machine: (Count, CacheModel)? = none,
  cohort: (Count, Nanos)? = none,
  stages: List<Stage> = [],
  stage_ids: Map<Text, StageId> = Map(),
  paths: Map<Text, RequestPath> = Map(),
}

const digits = ascii_set("0123456789")

pub fn parse(text: Str) -> Service {
  var draft = Draft {}
  for index, raw_line in text.lines() {
    (content, _) = raw_line.cut('#')
    if content.is_blank() { continue }
    draft.add(split_line(content)) catch mistake {
      fail Invalid { line_number: index + 1, message: mistake.message }
    }
  }

  (cores, cache) = draft.machine else fail missing_line("machine")
  (max_cohort, _) = draft.cohort else fail missing_line("cohort")
  if draft.paths.is_empty() { fail missing_line("path") }
  Service { cores, cache, max_cohort, stages: draft.stages, paths: draft.paths.values() }
}

fn missing_line(keyword: Str) -> Invalid {
  Invalid { line_number: none, message: "there's no {keyword} line" }
}

fn split_line(content: Str) -> Line {
  words = unicode.words(content)
  var line = Line { keyword: words[0], words: [], settings: Map() }
  for word in words[1..] {
    (key, some(value)) = word.cut('=') else {
      line.words.push(word)
      continue
    }

    if line.settings.has(key) { fail Mistake { message: "{key} is set twice" } }
    line.settings[key] = value
  }

  line
}

fn Draft.add(edit self, take line: Line) {
  match line.keyword {
    "machine" => @set_machine(edit line)
    "cohort" => @set_cohort(edit line)
    "stage" => @add_stage(edit line)
    "path" => @add_path(edit line)
    else => fail Mistake { message: "expected machine, cohort, stage or path" }
  }

  if line.words.first() is some(word) { fail Mistake { message: "unexpected word {word}" } }
  if line.settings.keys().first() is some(key) { fail Mistake { message: "unknown setting {key}" } }
}

fn Draft.set_machine(edit self, edit line: Line) {
  if @machine is not none { fail Mistake { message: "there's already a machine line" } }
  cores = line.take_count("cores")
  cache_bytes = line.take_positive("cache", :bytes)
  line_bytes = line.take_positive("line", :bytes)
  miss_time = line.take_amount("miss", :time)
  if cache_bytes % line_bytes != 0 {
    fail Mistake { message: "cache must be a whole number of lines" }
  }

  @machine = (cores, CacheModel { lines: cache_bytes / line_bytes, line_bytes, miss_time })
}

fn Draft.set_cohort(edit self, edit line: Line) {
  if @cohort is not none { fail Mistake { message: "there's already a cohort line" } }
  @cohort = (line.take_count("max"), line.take_amount("wait", :time))
}

fn Draft.add_stage(edit self, edit line: Line) {
  (some((_, cache)), some((_, usual_limit))) = (@machine, @cohort)
    else fail Mistake { message: "the machine and cohort lines must come before the stages" }

  name = line.take_name()
  if @stage_ids.has(name) {
    fail Mistake { message: "there's already a stage named {name}" }
  }

  code_lines = line.take_amount("code", :bytes).ceil_div(cache.line_bytes)
  work = line.take_positive("work", :time)
  wait_limit = if line.settings.has("wait") { line.take_amount("wait", :time) } else { usual_limit }
  gather_time: Nanos? = if line.settings.has("gather") {
    line.take_amount("gather", :time)
  } else {
    none
  }

  is_exclusive = line.take_flag("exclusive")
  is_urgent = line.take_flag("urgent")
  @stage_ids[name] = @stages.size
  @stages.push(Stage { name, code_lines, work, wait_limit, gather_time, is_exclusive, is_urgent })
}

fn Draft.add_path(edit self, edit line: Line) {
  name = line.take_name()
  if @paths.has(name) {
    fail Mistake { message: "there's already a path named {name}" }
  }

  weight = if line.settings.has("weight") { line.take_positive("weight", :number) } else { 1 }
  route = replace(edit line.words, []).map(stage => {
    @stage_ids.get(stage) else fail Mistake { message: "no stage above is named {stage}" }
  })

  // If the name was forgotten, the first stage has been taken for it.
  if @stage_ids.get(name) is some(namesake) and not route.has(namesake) {
    fail Mistake {
      message: "the path needs a name of its own, as {name} is a stage that it never visits",
    }
  }

  if route.is_empty() { fail Mistake { message: "the path {name} has no stages" } }
  @paths[name] = RequestPath { name, weight, route }
}

fn Line.take_name(edit self) -> Text {
  if @words.is_empty() { fail Mistake { message: "the {@keyword} has no name" } }
  @words.remove(0)
}

fn Line.take_flag(edit self, flag: Str) -> Bool {
  at = @words.find(flag) else return false
  _ = @words.remove(at)
  true
}

// Returns the setting in bytes or nanoseconds, if it has a unit.
fn Line.take_amount(edit self, key: Str, quantity: Quantity) -> Int {
  value = @settings.swap_remove(key) else fail Mistake { message: "{key}= is missing" }
  read_amount(key, value, quantity)
}

// Reads a time as a file writes it. Returns none if it's malformed or too large.
pub fn parse_time(text: Str) -> Nanos? {
  read_amount("time", text, :time) catch _ { none }
}

fn read_amount(key: Str, value: Str, quantity: Quantity) -> Int {
  digit_count = value.skip(0, digits)
  malformed = Mistake { message: "{key} must be {quantity.hint}" }
  if digit_count == 0 { fail malformed }
  unit = unit_size(quantity, value[digit_count..]) else fail malformed
  value[..digit_count].to_int()?.checked_mul(unit)
    else fail Mistake { message: "{key} is too large" }
}

fn Line.take_positive(edit self, key: Str, quantity: Quantity) -> Positive {
  Positive.of(@take_amount(key, quantity)) else fail Mistake { message: "{key} can't be 0" }
}

fn Line.take_count(edit self, key: Str) -> Count {
  Count.of(@take_positive(key, :number)) else fail Mistake { message: "{key} is too large" }
}
