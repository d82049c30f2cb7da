// Turns text that has been scanned into the copy that one reader may see. What was typed is private
// to this module, so there's no other way to get it out of a Scanned.

pub const mask = '*'

// The categories that a reader has chosen to see, in order. Every other one is blocked, so a
// category that moderators add later starts out blocked for everyone.
pub type Settings { shown: List<Text> = [] }

pub fn Settings.new() -> Settings {
  claim every category: Text { result.blocks(category) }

  Settings {}
}

pub fn Settings.blocks(self, category: Str) -> Bool { not @shown.has(category) }

pub fn Settings.set_blocked(edit self, category: Str, is_blocked: Bool) {
  claim @blocks(category) == is_blocked
  claim every other: Text {
    other == category or @blocks(other) == (old self).blocks(other)
  }

  @shown.retain(shown => shown != category)
  if not is_blocked { @shown.push(category) }
  @shown.sort()  // Readers with the same choices have equal Settings, and so share a copy.
}

// A blocked word was recognized in the characters `from..to`.
pub data Finding { category: Text, from: Size, to: Size }

// `is_innocent` says of each character whether it's part of a listed innocent word.
pub type Scanned { typed: List<Char>, findings: List<Finding>, is_innocent: List<Bool> }
  where is_innocent.size == typed.size and findings.all(finding => finding.to <= typed.size)

pub fn Scanned.new(
  take typed: List<Char>,
  take findings: List<Finding>,
  take is_innocent: List<Bool>,
) -> Scanned {
  Scanned { typed, findings, is_innocent }
}

spec fn Scanned.is_blocked_at(self, settings: Settings, at: Int) -> Bool {
  any finding in @findings {
    settings.blocks(finding.category) and finding.from <= at < finding.to
  }
}

fn Scanned.masked(self, settings: Settings) -> List<Char> {
  claim result.size == @typed.size

  // Nothing of a blocked word is shown, apart from its spaces and any innocent word within it.
  claim every at, char in @typed {
    if @is_blocked_at(settings, at) and char != ' ' and not @is_innocent[at] { result[at] == mask }
  }

  // Innocent words stay intact.
  claim every at, char in @typed {
    if @is_innocent[at] { result[at] == char }
  }

  // Whatever this reader doesn't block arrives as it was typed.
  claim every at, char in @typed {
    if not @is_blocked_at(settings, at) { result[at] == char }
  }

  var chars = copy @typed
  for finding in @findings {
    if not settings.blocks(finding.category) { continue }
    for at in finding.from..finding.to {
      if @typed[at] != ' ' and not @is_innocent[at] { chars[at] = mask }
    }
  }

  chars
}

pub fn Scanned.text_for(self, settings: Settings) -> Text {
  claim result.char_list() == @masked(settings)

  var text = ""
  for char in @masked(settings) { text.push_char(char) }
  text
}
