// The shapes that an ending can take, which are read from patterns.txt when the program is built.
// That file begins by describing its notation.
import ./style { Style }
import ./trouble { Trouble }
import ./vocabulary { data_lines }
import ./word { Role }

const file: [u8] = embed "patterns.txt"

// How a word from the dictionary is put into the line. `one` is for a noun whose "a" the pattern
// gives, as in "a second nose".
pub type Form = bare | one | a | the | his | several | past | ing | it | her | him

pub type Case = subject | object | possessive

// If the last word has two sounds, `sound` is the one that's meant.
pub data Wording { text: Text, sound: Text? = none }

pub type Part =
  | choice(List<Wording>)  // Plain text is a choice of one.
  | agreeing(one: Text, many: Text)
  | hero(Case)
  | victim
  | thread(roles: List<Role>, is_indefinite: Bool)
  | fresh(roles: List<Role>, forms: List<Form>)

pub data Pattern { style: Style, needs: Trouble?, is_last_resort: Bool, parts: List<Part> }

fn roles_called(name: Str) -> List<Role> {
  match name {
    "human" => [:man, :woman, :person, :name]
    "folk" => [:man, :woman, :person]
    "who" => roles_called("human") + [:beast]
    "object" => [:thing, :food, :garb]
    "any" => roles_called("who") + roles_called("object") + [:body, :idea]
    "word" => copy Role.all
    else => [Role.from_name(name) else panic("a slot names a role")]
  }
}

fn parse_thread(inside: Str) -> Part {
  match inside {
    "victim" => :victim
    "he" => :hero(:subject)
    "him" => :hero(:object)
    "his" => :hero(:possessive)
    else => :thread(
      inside.trim_prefix("a ").words().list().flat_map(roles_called),
      inside.starts_with("a "),
    )
  }
}

fn parse_fresh(inside: Str) -> Part {
  (forms, some(roles)) = inside.cut(' ') else panic("a rhyme slot has forms and then roles")
  :fresh(
    roles.words().list().flat_map(roles_called),
    forms.split('/').map(form => Form.from_name(form) else panic("a rhyme slot names a form")),
  )
}

fn parse_wording(written: Str) -> Wording {
  (text, sound) = written.cut('=')
  Wording { text, sound }
}

fn parse_agreeing(inside: Str) -> Part {
  (one, some(many)) = inside.cut('|') else panic("an agreeing word has two forms")
  :agreeing(one, many)
}

const openers = ascii_set(`({<[`)
const closers = ascii_set(`)}>]`)

pub fn parse_parts(text: Str) -> List<Part> {
  var parts = List<Part>(), rest = text
  while rest.find_in(openers) is some(start) {
    end = rest.find_in(closers) else panic("a pattern's brackets are closed")
    if start > 0 { parts.push(:choice([parse_wording(rest[..start])])) }
    inside = rest[start + 1..end]
    parts.push(match rest[start] {
      '(' => :choice(inside.split('|').map(parse_wording))
      '[' => parse_agreeing(inside)
      '<' => parse_fresh(inside)
      else => parse_thread(inside)
    })

    rest = rest[end + 1..]
  }

  if not rest.is_empty() { parts.push(:choice([parse_wording(rest)])) }
  parts
}

pub fn parse_pattern(line: Str) -> Pattern {
  (heading, some(text)) = line.cut(':') else panic("a pattern begins with its style")
  (style, condition) = heading.cut(' ')
  is_last_resort = condition == "last"
  var needs: Trouble? = none
  if condition is some(name) and not is_last_resort {
    needs = Trouble.from_name(name) else panic("a pattern's condition is a trouble")
  }

  Pattern {
    style: Style.from_name(style) else panic("a pattern's style exists"),
    needs,
    is_last_resort,
    parts: parse_parts(text.trim()),
  }
}

// Whether the pattern itself may put this word in a line, and not by way of a slot.
pub fn Pattern.spells_out(self, spelling: Str) -> Bool {
  @parts.any(part => match part {
    :choice(wordings) => wordings.any(wording => has_word(wording.text, spelling))
    :agreeing(one, many) => has_word(one, spelling) or has_word(many, spelling)
    else => false
  })
}

fn has_word(text: Str, spelling: Str) -> Bool {
  text.words().any(word => word.trim_chars(",").equals_no_case_ascii(spelling))
}

pub const patterns = data_lines(file).map(line => parse_pattern(line))

test "a pattern is read into its parts" {
  pattern = parse_pattern(`grim loss: (And|) {beast} [was|were] <a/several food>`)
  expect pattern.style == :grim and pattern.needs == :loss
  expect pattern.parts.filter(part => part != :choice([Wording { text: " " }])) == [
    :choice([Wording { text: "And" }, Wording { text: "" }]),
    :thread([:beast], false),
    :agreeing("was", "were"),
    :fresh([:food], [:a, :several]),
  ]
}

test "every style has patterns" {
  style = each(Style.all)
  expect patterns.any(pattern => pattern.style == style)
}
