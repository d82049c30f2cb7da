// Turns text that has been scanned into the copy that one reader may see. What was typed is private
// to this module, so there's no other way to get it out of a Scanned.

pub const mask = '*'

// The categories that a reader has chosen to see, in order. Every other one is blocked, so a
// category that moderators add later starts out blocked for everyone.
pub type Settings { shown: List<Text> = [] }

pub fn Settings.new() -> Settings {
  claim every category: Text { result.blocks(category) }

  Settings {}
}

pub fn Settings.blocks(self, category: Str) -> Bool { not @shown.has(category) }

pub fn Settings.set_blocked(edit self, category: Str, is_blocked: Bool) {
  claim @blocks(category) == is_blocked
  claim every other: Text {
    other == category or @blocks(other) == (old self).blocks(other)
  }

  @shown.retain(shown => shown != category)
  if not is_blocked { @shown.push(category) }
  @shown.sort()  // Readers with the same choices have equal Settings, and so share a copy.
}

// A blocked word was recognized in the characters `from..to`. If it `began_earlier`, they're only
// the last piece of it.
pub data Finding { category: Text, from: Size, to: Size, began_earlier: Bool = false }

pub spec fn is_found_at(findings: [Finding], category: Str, at: Int) -> Bool {
  any finding in findings {
    finding.category == category and finding.from <= at < finding.to
  }
}

// `is_innocent` says of each character whether it's part of a listed innocent word. `overrules` has
// the found words that are masked even there, for those who block their own category.
pub type Scanned {
  typed: List<Char>,
  findings: List<Finding>,
  is_innocent: List<Bool>,
  overrules: List<Finding>,
}
  where is_innocent.size == typed.size
    and findings.all(finding => finding.to <= typed.size)
    and overrules.all(finding => finding.to <= typed.size)
  claim are_among(@overrules, @findings)

pub spec fn are_among(few: [Finding], findings: [Finding]) -> Bool {
  every word in few {
    every at in word.from..word.to { is_found_at(findings, word.category, at) }
  }
}

pub fn Scanned.new(
  take typed: List<Char>,
  take findings: List<Finding>,
  take is_innocent: List<Bool>,
  take overrules: List<Finding> = [],
) -> Scanned {
  proved require are_among(overrules, findings)

  Scanned { typed, findings, is_innocent, overrules }
}

// Lets a claim in another module say what a scan found, without giving its code what was typed.
pub spec fn Scanned.is_of(self, text: Str) -> Bool { @typed == text.char_list() }
pub spec fn Scanned.found(self) -> [Finding] { @findings }
pub spec fn Scanned.innocent(self) -> [Bool] { @is_innocent }
pub spec fn Scanned.overruling(self) -> [Finding] { @overrules }

spec fn Scanned.is_blocked_at(self, settings: Settings, at: Int) -> Bool {
  any finding in @findings {
    settings.blocks(finding.category) and finding.from <= at < finding.to
  }
}

// Whether the character is in an innocent word, and no word that this reader blocks overrules that.
spec fn Scanned.is_protected_at(self, settings: Settings, at: Size) -> Bool {
  @is_innocent[at]
    and not any word in @overrules { settings.blocks(word.category) and word.from <= at < word.to }
}

fn Scanned.masked(self, settings: Settings) -> List<Char> {
  claim result.size == @typed.size

  // Nothing of a blocked word is shown, apart from its spaces and any protected word within it.
  claim every at, char in @typed {
    if @is_blocked_at(settings, at) and char != ' ' and not @is_protected_at(settings, at) {
      result[at] == mask
    }
  }

  // Innocent words stay intact, whatever is found in the categories that this reader shows.
  claim every at, char in @typed {
    if @is_protected_at(settings, at) { result[at] == char }
  }

  // Whatever this reader doesn't block arrives as it was typed.
  claim every at, char in @typed {
    if not @is_blocked_at(settings, at) { result[at] == char }
  }

  // So do spaces.
  claim every at, char in @typed {
    if char == ' ' { result[at] == char }
  }

  // Whatever is masked is part of a finding that the sender can be told of.
  claim every at, char in @typed {
    result[at] == char or any finding in @findings {
      settings.blocks(finding.category)
        and finding.from <= at < finding.to
        and @is_maskable(finding.category, at)
    }
  }

  var chars = copy @typed
  for finding in @findings {
    if not settings.blocks(finding.category) { continue }
    for at in finding.from..finding.to {
      if @typed[at] != ' ' and not @is_innocent[at] { chars[at] = mask }
    }
  }

  for word in @overrules {
    if not settings.blocks(word.category) { continue }
    for at in word.from..word.to {
      if @typed[at] != ' ' { chars[at] = mask }
    }
  }

  chars
}

pub fn Scanned.text_for(self, settings: Settings) -> Text {
  claim result.char_list() == @masked(settings)
  claim every at, char in @typed { result.char_list()[at] == char or @masks(at) }

  var text = ""
  for char in @masked(settings) { text.push_char(char) }
  text
}

// Whether the same characters are found in each category, however the findings divide them up.
pub spec fn find_alike(one: [Finding], other: [Finding]) -> Bool {
  every category: Text {
    every at: Size {
      is_found_at(one, category, at) == is_found_at(other, category, at)
    }
  }
}

pub proof fn masks_alike(one: Scanned, other: Scanned, text: Str, settings: Settings) {
  require one.is_of(text), other.is_of(text), one.innocent() == other.innocent()
  require find_alike(one.found(), other.found()), find_alike(one.overruling(), other.overruling())
  claim one.text_for(settings) == other.text_for(settings) by {
    utf8_back(one.text_for(settings), other.text_for(settings))
  }

  prove are_among(one.findings, other.findings) and are_among(other.findings, one.findings)
  prove are_among(one.overrules, other.overrules) and are_among(other.overrules, one.overrules)
  prove every at in 0..one.typed.size {
    one.is_blocked_at(settings, at) == other.is_blocked_at(settings, at)
      and one.is_protected_at(settings, at) == other.is_protected_at(settings, at)
  }
}

spec fn Scanned.is_withheld(self, finding: Finding, readers: [Settings]) -> Bool {
  (any reader in readers { reader.blocks(finding.category) }) and any at, char in @typed {
    finding.from <= at < finding.to
      and char != ' '
      and (not @is_innocent[at] or is_found_at(@overrules, finding.category, at))
  }
}

// The findings that put a mask in at least one of these readers' copies.
pub fn Scanned.withheld_from(self, readers: [Settings]) -> List<Finding> {
  // Every character that's changed for anyone is accounted for.
  claim every reader in readers {
    every at, char in @typed {
      if @masked(reader)[at] != char {
        any finding in result { finding.from <= at < finding.to }
      }
    }
  }

  // Nobody is told off for a word that everyone chose to see, or for one that had nothing to mask.
  claim result == @findings.filter(finding => @is_withheld(finding, readers))

  @findings.filter(
    finding => readers.any(reader => reader.blocks(finding.category)) and @has_maskable(finding)
  )
}

// Whether each category is blocked by someone in both groups, or by nobody in either.
pub spec fn block_alike(one: [Settings], other: [Settings]) -> Bool {
  every category: Text {
    one.any(reader => reader.blocks(category)) == other.any(reader => reader.blocks(category))
  }
}

pub proof fn withholds_alike(scanned: Scanned, one: [Settings], other: [Settings]) {
  require block_alike(one, other)
  claim scanned.withheld_from(one) == scanned.withheld_from(other)
}

pub spec fn is_in_any(findings: [Finding], at: Int) -> Bool {
  any finding in findings { finding.from <= at < finding.to }
}

// Whether the character is masked for a reader who blocks everything.
pub spec fn is_masked_at(
  typed: [Char],
  findings: [Finding],
  is_innocent: [Bool],
  overrules: [Finding],
  at: Int,
) -> Bool {
  typed.get(at) is some(char)
    and char != ' '
    and (is_in_any(overrules, at) or (is_in_any(findings, at) and is_innocent.get(at) == false))
}

pub spec fn Scanned.masks(self, at: Int) -> Bool {
  is_masked_at(@typed, @findings, @is_innocent, @overrules, at)
}

pub proof fn withholds_what_it_masks(scanned: Scanned) {
  claim every at: Size {
    if scanned.masks(at) { is_in_any(scanned.withheld_from([Settings()]), at) }
  }
}

fn Scanned.has_maskable(self, finding: Finding) -> Bool {
  require finding.to <= @typed.size
  claim result == any at in finding.from..finding.to { @is_maskable(finding.category, at) }

  for at in finding.from..finding.to {
    if @is_maskable(finding.category, at) { return true }
  }

  false
}

fn Scanned.is_maskable(self, category: Str, at: Size) -> Bool {
  if @typed[at] == ' ' { return false }
  not @is_innocent[at]
    or @overrules.any(word => word.from <= at < word.to and word.category == category)
}

// Ranges of characters, counted from 1, as in "1-4,8-11".
pub fn places(findings: [Finding]) -> Text {
  findings.map(finding => "{finding.from + 1}-{finding.to}").join(",")
}
