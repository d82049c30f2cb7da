// Greek and Cyrillic entries, and which characters pass for each letter in all three alphabets.
import unicode
import server/scenarios
import ../lists { Lists }
import ../protocol { Word }
import ../scanning
import ./scenes {
  chat, messages_in, moderate, name_withheld, send, with_server, withheld_as_last_piece,
}

// ## Letter by letter

// Those of the letters that a character passes for. Each follows an "ж", so that no digit is a mere
// number.
fn passes_for(typed: Char, letters: [Char]) -> List<Char> {
  var lists = Lists()
  for letter in letters {
    word = Word.of("ж{letter}") else panic("not a letter")
    expect lists.apply(:block_word("mean", word)) is none
  }

  found = scanning.scan_by_entry(lists, "ж{typed}").1.map(((entry, _)) => entry.word)
  letters.filter(letter => found.has(unicode.name_key("ж{letter}")))
}

fn in_both_cases(letters: Str) -> List<Char> { "{letters}{unicode.upper(letters)}".char_list() }

const latin = "abcdefghijklmnopqrstuvwxyz"
const greek = "αβγδεζηθικλμνξοπρστυφχψω"
const cyrillic = "абвгдежзиклмнопрстуфхцчшщъыьэюяєіђјљњћџѕѵѳѡүһәөӏԁԍԛԝ"

test "no Greek or Cyrillic letter passes for a different one of its own alphabet" {
  alphabet = each(greek, cyrillic)
  for typed in in_both_cases(alphabet) {
    expect passes_for(typed, alphabet.char_list()) == [unicode.fold_char(typed)]
  }
}

test "case and accents make no difference within an alphabet" {
  forms = each("иИйЙ", "еЕёЁ", "іІїЇ", "σςΣ", "ιΙίϊΐ", "υΥύ").char_list()
  for typed in forms { expect passes_for(typed, forms) == forms }
}

// No reader can tell the letters of one of these apart.
const twins: List<Text> = [
  "AΑА", "aа", "BΒВ", "CϹС", "cϲс", "EΕЕ", "eе", "HΗН", "IΙІ", "iі", "JЈ", "jϳј", "KΚК", "ĸκк",
  "MΜМ", "NΝ", "OΟО", "oοо", "PΡР", "pρр", "SЅ", "sѕ", "TΤТ", "ᴛτт", "uυ", "vν", "XΧХ", "xχх",
  "YΥУ", "yγу", "ZΖ", "ΓГ", "ΠП", "πп", "ɅΛЛ", "ΦФ", "ɸφф", "ʙв", "ʜн", "ᴍм", "ɜз", "ɛεє", "ËЁ",
  "ÏΪЇ",
]

test "letters that look the same pass for each other, whichever alphabet the entry is in" {
  for group in twins {
    letters = group.char_list()
    for typed in letters {
      expect (typed, passes_for(typed, letters)) == (typed, letters)
    }
  }
}

// Each pair of a typed letter and an entry's, where the first passes for the second.
fn pairs(typed: Str, listed: Str) -> Text {
  in_both_cases(typed)
    .flat_map(char => passes_for(char, listed.char_list()).map(letter => "{char}{letter}"))
    .join(" ")
}

const russian = "абвгдежзиклмнопрстуфхцчшщъыьэюя"

test "a letter of another alphabet passes for a Russian or Greek one only if the two look alike" {
  expect pairs(latin, russian)
    == "aа bъ bь cс eе kк mм nп oо pр rг tт uц wш xх yу Aа Bв Cс Eе Hн Kк Mм Oо Pр Tт Wш Xх Yу"
  expect pairs(greek, russian)
    == "αа βв γу δб εе κк οо πп ρр τт φф χх ωш Αа Βв Γг Δд Εе Ηн Κк Λл Μм Οо Πп Ρр Τт Υу Φф Χх"
  expect pairs(latin, greek)
    == "aα cσ eε iι kκ lι nη nπ oο pρ tτ uυ vν wω xχ yγ zζ "
      + "Aα Bβ Cσ Eε Hη Iι Kκ Mμ Nν Oο Pρ Tτ Uυ Vν Wω Xχ Yυ Zζ"
  expect pairs(russian, greek)
    == "аα бδ вβ гγ дδ еε кκ лλ мμ нη оο пπ рρ сσ тτ уγ фφ хχ шω "
      + "Аα Вβ Гγ Дδ Еε Кκ Лλ Мμ Нη Оο Пπ Рρ Сσ Тτ Уυ Фφ Хχ Шω"
}

test "a Greek or Cyrillic letter may pass for a Latin one that it only resembles" {
  expect pairs(russian, latin)
    .starts_with("аa бb вb гr еe иn кk мm нh оo пn рp сc тt уy хx цu шw ъb ьb эe яr Аa Бb")
  expect pairs(greek, latin).starts_with(
    "αa βb γy δa εe ζz ηh ηn θo ιi κk λa μm μu νn νv οo πn ρp σc σo τt υu υy χx ωw Αa Βb"
  )
}

test "digits and symbols pass for Russian and Greek letters too" {
  letters = "{russian}{greek}".char_list()
  (typed, wanted) = each(('0', "оθο"), ('3', "еэε"), ('8', "бвъьβ"), ('@', "аαδλ"), ('6', ""))
  expect Text.from_chars(passes_for(typed, letters)) == wanted
}

// ## In a lobby

// In the order of LIST.
const russian_and_greek: List<Str> = [
  "BLOCKWORD mean бот",
  "BLOCK slur гей",
  "BLOCKWORD swear πίπα",
  "BLOCK swear бля",
  "BLOCK swear ебать",
]

fn all_masked(text: Str) -> Text {
  Text.from_chars(text.char_list().map(char => if char == ' ' { ' ' } else { '*' }))
}

test "a Russian or Greek entry doesn't mask a word that looks different" with scenarios {
  text = each("вот так", "поздравляю", "надо успевать", "my parents are different", "Νίνα")
  with_server(() => {
    moderate(russian_and_greek)
    expect messages_in(chat("p", text.lines())) == text
  })
}

test "a Russian or Greek entry is masked in any case, with gaps, and in Latin lookalikes"
    with scenarios {
  text = each("БОТ", "б\u{6f}т", "б л я", "\u{72}\u{65}й", "ΠΙΠΑ")
  with_server(() => {
    moderate(russian_and_greek)
    expect messages_in(chat("p", text.lines())) == all_masked(text)
  })
}

const in_three_alphabets: List<Str> = [
  "BLOCK swear πουτάνα",
  "BLOCK swear μουνί",
  "BLOCK swear говно",
  "BLOCK swear сука",
  "BLOCK swear pussy",
]

test "an entry is masked in letters of another alphabet that look the same" with scenarios {
  text = each("ΠΟ\u{59}ΤΑΝΑ", "πουτά\u{76}α", "MOYNI", "cyka", "\u{393}ОВНО", "PUSS\u{3a5}")
  with_server(() => {
    moderate(in_three_alphabets)
    expect messages_in(chat("p", text.lines())) == all_masked(text)
  })
}

test "TRY names the Greek entry that Latin letters spell" with scenarios {
  with_server(() => {
    moderate(in_three_alphabets)
    expect send("mod", "TRY MOYNI") == "OK 2\nCOPY *****\nBY 1-5 BLOCK swear μουνί\n"
  })
}

test "a Russian entry is masked across lines" with scenarios {
  with_server(() => {
    moderate(["BLOCK swear сука"])
    expect messages_in(chat("p", ["су", "ка"])) == "су\n**"
  })
}

test "a Russian entry is masked in a name of Latin letters" with scenarios {
  with_server(() => {
    moderate(["BLOCK swear сука"])
    expect send("p", "JOIN red CYKA_99") == "OK\nJOINED ****_99\n" + name_withheld("swear")
    expect send("p", "WHO") == "OK 1\nHERE ****_99\n"
  })
}

test "a name of Latin letters can begin a Russian entry" with scenarios {
  with_server(() => {
    moderate(["BLOCK swear сука"])
    expect chat("dr_cy", ["ка"]) == "MSG dr_cy **\n" + withheld_as_last_piece("swear 1-2")
  })
}

test "a Russian innocent word counts in any case, but not with a Latin letter in it"
    with scenarios {
  (text, wanted) = each(("два РУБЛЯ", "два РУБЛЯ"), ("два \u{70}убля", "два \u{70}у***"))
  with_server(() => {
    moderate(["BLOCK swear бля", "ALLOW рубля"])
    expect messages_in(chat("p", text.lines())) == wanted
  })
}

test "each letter of an entry that mixes alphabets goes by its own" with scenarios {
  (entry, text, wanted) = each(
    ("б\u{6f}т", "бот", "***"),
    ("б\u{6f}т", "бσт", "***"),
    ("б\u{6f}т", "в\u{6f}т", "в\u{6f}т"),
    ("бот", "бσт", "бσт"),
  )
  with_server(() => {
    moderate(["BLOCK mean {entry}"])
    expect messages_in(chat("p", text.lines())) == wanted
  })
}
