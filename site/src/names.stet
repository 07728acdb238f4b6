// What a kind of the publisher's own may be named.
import unicode
import ./kinds { Design, built_in }

pub const max_name_length = 24

// A name that's entered is judged by how it looks. One that's read from a save may look blank or
// taken, since earlier builds allowed that.
pub type Origin = entered | saved

pub type NameFault = blank | too_long | taken(by: Text)

pub fn has_fair_length(name: Str) -> Bool { 1 <= unicode.grapheme_count(name) <= max_name_length }

// No two names may be the same but for their case, even in a save.
pub fn clash_when_saved(name: Str, other: Str) -> Bool {
  unicode.name_key(name) == unicode.name_key(other)
}

// One that's entered has to differ by more than its spaces and unseen characters, too.
pub fn clash_when_entered(name: Str, other: Str) -> Bool {
  clash_when_saved(visible_text(name), visible_text(other))
}

// The name as a reader sees it, with one space between its words. Braille's blank is a space too.
pub fn visible_text(name: Str) -> Text {
  var visible = ""
  for c in name.chars {
    if not shows_nothing(c) {
      visible.push_char(if c == '\u{2800}' { ' ' } else { c })
    }
  }

  unicode.words(visible).join(" ")
}

// Unicode's own list leaves out the controls, and the marks for annotations and embedded objects.
fn shows_nothing(c: Char) -> Bool {
  unicode.is_default_ignorable(c)
    or (unicode.category(c) == :control and not c.is_space())
    or c is '\u{fff9}'..='\u{fffc}'
}

// A kind that was saved with this name may keep it, beside the built-in kinds and these others.
pub spec fn may_be_kept(name: Str, others: [Design]) -> Bool {
  has_fair_length(name)
    and (every kind in built_in { not clash_when_saved(kind.label(), name) })
    and every other in others { not clash_when_saved(other.name, name) }
}

pub spec fn may_be_entered(name: Str, others: [Design]) -> Bool {
  may_be_kept(name, others)
    and not visible_text(name).is_empty()
    and (every kind in built_in { not clash_when_entered(kind.label(), name) })
    and every other in others { not clash_when_entered(other.name, name) }
}

pub spec fn is_allowed(name: Str, others: [Design], origin: Origin) -> Bool {
  if origin == :entered { may_be_entered(name, others) } else { may_be_kept(name, others) }
}

pub fn fault_in(name: Str, others: [Design], origin: Origin) -> NameFault? {
  claim (result is none) == is_allowed(name, others, origin)
  claim if result is none {
    every other in others { other.name != name }
  }

  is_blank = if origin == :entered { visible_text(name).is_empty() } else { name.is_empty() }
  if is_blank { return :blank }
  if not has_fair_length(name) { return :too_long }

  // If the name clashes with two, the refusal gives the one that's spelled the same.
  if name_in_use(others, other => clash_when_saved(other, name)) is some(twin) {
    return :taken(twin)
  }

  if origin == :saved { return none }
  :taken(try name_in_use(others, other => clash_when_entered(other, name)))
}

// Returns the first name that clashes, in the catalog's order.
fn name_in_use(others: [Design], clashes: fn(Str) -> Bool) -> Text? {
  if built_in.first_where(kind => clashes(kind.label())) is some(kind) { return kind.label() }
  others.first_where(other => clashes(other.name))?.name
}
