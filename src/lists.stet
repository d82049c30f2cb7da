// The moderators' word lists, which are all that the server saves.
import unicode
import server/saved_state
import server/store
import ./glyphs { Glyph }
import ./protocol { Category, ListEdit, Refusal, Word }

const max_categories = 32
const max_words = 50_000  // For the blocked words, and again for the innocent ones.

const other_alphabets: List<unicode.Script> = [:greek, :cyrillic]

// Where a blocked word counts. A standalone entry counts only as a word of its own.
pub table Kind | command: Str {
  anywhere     | "BLOCK"
  standalone   | "BLOCKWORD"
}

// A list's keys say all that there is to say.
data Listed {}

// A blocked word in one category.
pub data Entry { category: Text, word: Text, kind: Kind }

pub fn Entry.command(self) -> Text { "{@kind.command} {@category} {@word}" }

// Spellings are an index and not a key, so that they follow changes to the table of lookalikes.
data BlockedIndexes { spelling: store.Index<Text>, alphabet: store.Index<Text> }

BlockedIndexes is store.Indexes<(Text, Text), Listed> {
  fn add_keys(edit self, key: (Text, Text), _row: Listed) {
    spelling = glyphs.spelling(key.1)
    @spelling.add(spelling)
    for alphabet in other_alphabets {
      if spelling.char_list().any(letter => unicode.script(letter) == alphabet) {
        @alphabet.add(alphabet.name)
      }
    }
  }
}

// Each word is kept as its `key_of`, and a blocked one comes after its category.
//
// A word's kind is in a second table, and not in its row, so that a scan needs only keys. Reading a
// row for each word that it found made lines with many of them up to 40% slower.
pub type Lists {
  blocked: store.Table<(Text, Text), Listed, store.InMemory, BlockedIndexes> = store.Table(),
  standalone: store.Table<(Text, Text), Listed> = store.Table(),  // These are in `blocked` too.
  innocent: store.Table<Text, Listed> = store.Table(),
}

pub Lists is store.Tables { standalone as "whole_words" }

pub Lists is saved_state.Stored {
  fn rules(_before: Lists, _after: Lists, edit _tx: saved_state.Tx) {}
}

pub const database = saved_state.Database<Lists>.new()

pub fn Lists.new() -> Lists { Lists {} }

// Two words are the same entry if they differ only in case, or in their kind of apostrophe.
fn key_of(word: Str) -> Text {
  // Folding would turn the iota subscript, which a line is read without, into a letter.
  unicode.name_key(unicode.nfd(word).replace("\u{345}", "")).replace("’", "'")
}

// ## Editing

// Returns why not, if the edit can't be made. Adding a word twice is harmless, so an edit that got
// no reply can be sent again.
pub fn Lists.apply(edit self, list_edit: ListEdit) -> Refusal? {
  match list_edit {
    // Folding can lengthen a word, and LIST has to give one that can be sent back.
    :block(category, word) =>
      @block(category, Word.of(key_of(word)) else return :bad_word, :anywhere)
    :block_word(category, word) =>
      @block(category, Word.of(key_of(word)) else return :bad_word, :standalone)
    :allow(word) => @allow(Word.of(key_of(word)) else return :bad_word)
    :unblock(category, word) => {
      if not @blocked.has((category, key_of(word))) { return :not_listed }
      @blocked.remove((category, key_of(word)))
      @standalone.remove((category, key_of(word)))
      none
    }
    :disallow(word) => {
      if not @innocent.has(key_of(word)) { return :not_listed }
      @innocent.remove(key_of(word))
      none
    }
  }
}

fn Lists.block(edit self, category: Category, key: Word, kind: Kind) -> Refusal? {
  // Switching a word's kind takes no room.
  if not @blocked.has((category, key)) {
    if @innocent.has(key) { return :conflict }
    if @blocked.size() >= max_words { return :lists_full }
    if not @has_category(category) and @categories().size >= max_categories { return :lists_full }
    @blocked.insert((category, key), Listed {})
  }

  if kind == @kind_of((category, key)) { return none }
  match kind {
    :anywhere => @standalone.remove((category, key))
    :standalone => @standalone.insert((category, key), Listed {})
  }

  none
}

fn Lists.allow(edit self, key: Word) -> Refusal? {
  if @innocent.has(key) { return none }
  if @categories().any(category => @blocked.has((category, key))) { return :conflict }
  if @innocent.size() >= max_words { return :lists_full }
  @innocent.insert(key, Listed {})
  none
}

// ## Reading

// A category exists for as long as it has a word.
pub fn Lists.has_category(self, category: Str) -> Bool { @blocked.count_under(category) > 0 }

// In alphabetical order.
pub fn Lists.categories(self) -> List<Text> {
  var found = List<Text>()
  loop {
    [(category, _)] = @blocked.all().after(found.last() else "").limit(1).keys() else return found
    found.push(category)
  }
}

// A scan asks this of every word that it finds, so an empty table isn't searched.
fn Lists.kind_of(self, key: (Text, Text)) -> Kind {
  if @standalone.size() > 0 and @standalone.has(key) { :standalone } else { :anywhere }
}

fn Lists.entry_of(self, key: (Text, Text)) -> Entry {
  Entry { category: key.0, word: key.1, kind: @kind_of(key) }
}

// Most characters pass for letters of three alphabets, and each reading costs a scan a search. So
// these glyphs leave out those of an alphabet that no blocked word uses.
pub fn Lists.glyphs_of(self, typed: [Char]) -> List<Glyph> {
  claim glyphs.are_in_order(result, typed.size)

  unused =
    other_alphabets.filter(alphabet => @blocked.count_by(it => it.alphabet, alphabet.name) == 0)
  glyphs.of(typed, unused)
}

pub fn Lists.has_spelling_that_starts(self, letters: Str) -> Bool {
  @blocked.all_by(it => it.spelling).with_prefix(letters).limit(1).count() > 0
}

pub fn Lists.has_spelling(self, spelling: Str) -> Bool {
  @blocked.count_by(it => it.spelling, spelling) > 0
}

pub fn Lists.entries_of_spelling(self, spelling: Str) -> List<Entry> {
  @blocked.all_with_key(it => it.spelling, spelling).keys().map(key => @entry_of(key))
}

pub fn Lists.is_innocent(self, phrase: Str) -> Bool { @innocent.has(key_of(phrase)) }

pub fn Lists.has_innocent_that_starts(self, phrase: Str) -> Bool {
  @innocent.all().with_prefix(key_of(phrase)).limit(1).count() > 0
}

// The commands that would build these lists again.
pub fn Lists.as_commands(self) -> List<Text> {
  @blocked.all().keys().map(key => @entry_of(key).command())
    + @innocent.all().keys().map(word => "ALLOW {word}")
}
