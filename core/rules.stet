// Reads rules from text, and refuses those that can't mean what their author intended.
//
//     rule no_move_over_an_open_trap(trap, winch)
//       shut: open(trap)  -> open
//       open: close(trap) -> shut
//       open: move(winch) -> fail
//
// The claims cover only the check for misspellings: that every accepted line passes it, and that it
// refuses nothing else. They leave out reading the lines, the other refusals, which line and name a
// refusal gives, and that `Checker.new` passes on its list of events.

// A rule starts in `states[0]`, which is where its first transition begins.
pub data Rule {
  name: Text,
  line: Int,
  parameters: List<Text>,
  states: List<Text> = [],
  transitions: List<Transition> = [],
  end_lines: List<EndLine> = [],
}
  where parameters.size <= 2 and states.size < 1 << 32 and every transition in transitions {
    transition.from < states.size and transition.to < states.size
  }

// `from` and `to` are positions in the rule's states.
pub data Transition { line: Int, from: Size, pattern: Pattern, to: Size, is_violation: Bool }

// `STATE: at end -> fail`.
pub data EndLine { line: Int, state: Size }

// An event as a rule sees it, such as `attach(controller, _)`.
pub data Pattern { event: Text, arguments: List<Argument> }
  where 1 <= arguments.size <= 2
    and (event != free_name or arguments.size == 1 and arguments[0] != :anything)

// A rule sees an object's free as one last event about it, which has this name.
pub const free_name = "freed"

pub fn Pattern.is_free(self) -> Bool { @event == free_name }

pub fn Pattern.has_two_objects(self) -> Bool { @arguments.size == 2 }

// A parameter's position in its rule.
pub type Side = Int where 0 <= it <= 1

// The side of the event's first object. A `_` takes the side that a rule about one object lacks.
pub fn Pattern.side(self) -> Side { Int(@is_reversed()) }

// Whether the event names just the parameter on this side.
pub fn Pattern.is_only_about(self, side: Side) -> Bool {
  not @has_two_objects() and @side() == side
}

// Whether the event's first object is anything but the rule's first parameter.
pub fn Pattern.is_reversed(self) -> Bool { @arguments[0] != :first }

// The rule's first or second parameter, or `_`.
pub type Argument = first | second | anything

// Why a text of rules was refused. Lines count from 1.
pub data InvalidRule { line: Int, reason: Text }

InvalidRule is Shown {
  fn text(self) -> Text { "line {@line}: {@reason}" }
}

// Whether a line's event can happen, and its next state is still watched or was meant as the last.
spec fn Rule.is_well_spelled(self, line: Transition, events: [Str]?) -> Bool {
  event = line.pattern.event
  can_happen = events is not some(listed) or event == "freed" or listed.has(event)
  leads_on = any next in @transitions { next.from == line.to }
    or any end in @end_lines { end.state == line.to }
  can_happen and (leads_on or @states.get(line.to) == "done")
}

// Without a list of events, any is accepted.
pub fn parse(text: Str, events: [Str]? = none) -> List<Rule> fails InvalidRule {
  claim if succeeds {
    every rule in result {
      every line in rule.transitions { rule.is_well_spelled(line, events) }
    }
  }

  var rules = List<Rule>()
  for index, whole_line in text.lines() {
    line = index + 1
    content = whole_line.cut('#').0.trim()
    if content.is_empty() { continue }

    (from, rest) = content.cut(':')
    if rest is some(step) {
      edit rule = rules.last() else refuse(line, "a transition needs a `rule` line above it")
      rule.add_line(line, from, step)
    } else {
      rules.push(parse_heading(line, content))
    }
  }

  check_names(rules)
  for rule in rules {
    rule.check_states()
    rule.check_frees()
  }

  // This comes last, so that any other fault in the text is named first.
  for rule in rules { rule.check_spelling(events) }
  rules
}

fn refuse(line: Int, take reason: Text) -> never fails InvalidRule {
  fail InvalidRule { line, reason }
}

fn parse_heading(line: Int, text: Str) -> Rule {
  if text.words().first() != "rule" {
    refuse(line, "expected `rule NAME(PARAMETERS)` or `STATE: EVENT(PARAMETERS) -> STATE`")
  }

  (name, parameters) = parse_call(line, text.trim_prefix("rule"))
  if parameters.has("_") { refuse(line, "a parameter can't be called `_`") }
  Rule { name, line, parameters }
}

// Reads the two halves of `from: event(arguments) -> outcome`, or of `from: at end -> fail`.
fn Rule.add_line(edit self, line: Int, from_text: Str, step: Str) {
  (call, rest) = step.cut_text("->")
  outcome = rest else refuse(line, "expected `->` after the event")
  from = @state(line, from_text)
  if call.words().list() is ["at", "end"] { return @add_end_line(line, from, outcome) }

  pattern = @parse_pattern(line, call)
  (to, is_violation) = match outcome.words().list() {
    ["fail"] => (from, true)
    ["fail", "then", state] => (@state(line, state), true)
    [state] => (@state(line, state), false)
    else => refuse(line, "expected `STATE`, `fail` or `fail then STATE` after `->`")
  }

  if @transitions.first_where(other => other.from == from and other.pattern == pattern)
      is some(earlier) {
    refuse(line, "line {earlier.line} already says what this event does in `{@states[from]}`")
  }

  @transitions.push(Transition { line, from, pattern, to, is_violation })
}

fn Rule.add_end_line(edit self, line: Int, state: Size, outcome: Str) {
  // Every object and pair that the rule never hears of is in the first state.
  if state == 0 { refuse(line, "`at end` can't be in the first state") }
  if outcome.trim() != "fail" { refuse(line, "`at end` can only lead to `fail`") }
  if @end_lines.first_where(other => other.state == state) is some(earlier) {
    refuse(line, "line {earlier.line} already says what the end does in `{@states[state]}`")
  }

  @end_lines.push(EndLine { line, state })
}

// Returns the position of a state, which is added if this is its first mention.
fn Rule.state(edit self, line: Int, text: Str) -> Size {
  claim @states.size >= old @states.size
  claim if succeeds { result < @states.size }

  name = parse_name(line, text)
  if name == "fail" { refuse(line, "a state can't be called `fail`") }
  if @states.find(name) is some(position) { return position }
  @states.push(name)
  @states.size - 1
}

fn Rule.parse_pattern(self, line: Int, text: Str) -> Pattern {
  (event, names) = parse_call(line, text)
  if event == free_name and names.size != 1 { refuse(line, "`freed` takes just one parameter") }
  Pattern { event, arguments: names.map(name => @argument(line, name)) }
}

fn Rule.argument(self, line: Int, name: Str) -> Argument {
  if name == "_" {
    // `attach(_, winch)` would let an event about one controller advance another's monitor.
    if @parameters.size == 2 { refuse(line, "only a rule with one parameter can use `_`") }
    return :anything
  }

  position = @parameters.find(name) else refuse(line, "`{name}` isn't a parameter of `{@name}`")
  if position == 0 { :first } else { :second }
}

type Names = List<Text> where 1 <= it.size <= 2

// Reads `name(a)` or `name(a, b)`.
fn parse_call(line: Int, text: Str) -> (Text, Names) {
  (name, rest) = text.trim().cut('(')
  inside = rest?.strip_suffix(")") else refuse(line, "expected `NAME(…)`, not `{text.trim()}`")
  if inside.is_blank() or inside.count(",") > 1 {
    refuse(line, "expected one or two objects in `{text.trim()}`")
  }

  names = inside.split(',').map(each_name => parse_name(line, each_name))
  if names.all(each_name => each_name == "_") { refuse(line, "`{text.trim()}` names no parameter") }
  if names is [first, second] and first == second { refuse(line, "`{first}` appears twice") }
  (parse_name(line, name), names)
}

fn parse_name(line: Int, text: Str) -> Text {
  name = text.trim()
  if name.is_empty() { refuse(line, "a name is missing") }
  if not name.bytes.all(byte => byte.is_letter() or byte.is_digit() or byte == '_') {
    refuse(line, "`{name}` isn't a name, which has only letters, digits and `_`")
  }

  name
}

// No two rules share a name, and an event has the same number of objects everywhere.
fn check_names(rules: [Rule]) {
  var rule_names = Set<Text>(), first_uses = Map<Text, Transition>()
  for rule in rules {
    if rule_names.has(rule.name) { refuse(rule.line, "there's already a rule `{rule.name}`") }
    rule_names.add(rule.name)

    for transition in rule.transitions {
      event = transition.pattern.event
      first = first_uses.get_or_insert(event, transition)
      count = first.pattern.arguments.size
      if transition.pattern.arguments.size != count {
        objects = count.with_noun("object", "objects")
        refuse(transition.line, "`{event}` has {objects} on line {first.line}")
      }
    }
  }
}

// A misspelled state would cut a rule in two, and the rule would then pass every run in silence.
fn Rule.check_states(self) {
  has_fail = not @end_lines.is_empty() or @transitions.any(transition => transition.is_violation)
  if @states.is_empty() or not has_fail { refuse(@line, "`{@name}` has no transition to `fail`") }

  is_reached = @reached_by(_ => true)
  lines = @transitions.map(transition => (transition.line, transition.from))
    + @end_lines.map(end => (end.line, end.state))
  if lines.filter(((_, state)) => not is_reached[state]).min() is some((line, cut_off)) {
    refuse(line, "nothing leads from `{@states[0]}` to `{@states[cut_off]}`")
  }
}

// Objects have no kinds. Until a line has named a parameter, any object at all stands in it, so a
// `freed(winch)` line there would take a freed controller for a winch.
fn Rule.check_frees(self) {
  unnamed = [Argument.first, Argument.second].map(parameter => {
    @reached_by(pattern => not pattern.arguments.has(parameter))
  })

  for transition in @transitions.filter(each_one => each_one.pattern.is_free()) {
    side = transition.pattern.side()
    if unnamed[side][transition.from] {
      (state, name) = (@states[transition.from], @parameters[side])
      refuse(
        transition.line,
        "`freed({name})` can't be in `{state}`, where `{name}` may be any object",
      )
    }
  }
}

// A misspelled name would turn its line off, even where the rest of the rule holds together.
fn Rule.check_spelling(self, events: [Str]?) {
  claim succeeds == every line in @transitions { @is_well_spelled(line, events) }

  for transition in @transitions {
    event = transition.pattern.event
    if events is some(listed) and event != free_name and not listed.has(event) {
      refuse(transition.line, "`{event}` isn't in the list of events")
    }

    state = @states[transition.to]
    if state != "done" and not @has_line(transition.to) {
      refuse(transition.line, "`{state}` has no line of its own, and isn't called `done`")
    }
  }
}

fn Rule.has_line(self, state: Size) -> Bool {
  @transitions.any(transition => transition.from == state)
    or @end_lines.any(end => end.state == state)
}

// Marks the first state, and those that it leads to by the lines whose patterns pass this test.
fn Rule.reached_by(self, is_followed: fn(Pattern) -> Bool) -> List<Bool> {
  claim result.size == @states.size

  var is_reached = List.filled(@states.size, false), waiting: List<Size> = [0]
  is_reached[0] = true

  // A state only waits once.
  for _ in @states {
    state = waiting.pop() else break
    for transition in @transitions {
      if transition.from == state
          and not is_reached[transition.to]
          and is_followed(transition.pattern) {
        is_reached[transition.to] = true
        waiting.push(transition.to)
      }
    }
  }

  is_reached
}
