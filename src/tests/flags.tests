// Flags, which are gaps, and flag letters with no partner, which are letters.
import server/scenarios
import ../lists { Lists }
import ./reading { masks_in, sample_lists, seen }
import ./scenes { chat, moderate, usual_lists, with_server, withheld }

test "flags don't spell words, and a flag letter with no partner isn't a gap" with scenarios {
  line = each("🇦🇷 🇺🇸 🇪🇸", "go 🇹🇷 🇮🇹", "🇳🇴🇴🇧", "no🇽ob")
  with_server(() => {
    moderate(usual_lists)
    expect chat("bo", [line]) == "MSG bo {line}\n"
  })
}

test "a flag is a gap, and a flag letter with no partner is a letter" with scenarios {
  (line, seen, places) = each(
    ("no🇺🇸ob", "******", "1-6"),
    ("🇳 🇴 🇴 🇧", "* * * *", "1-7"),
    ("n🇴ob", "****", "1-4"),
    ("🇳\u{200b}🇴\u{200b}🇴\u{200b}🇧", "*******", "1-7"),
    ("🇺🇸🇳oob", "🇺🇸****", "3-6"),
  )
  with_server(() => {
    moderate(usual_lists)
    expect chat("bo", [line]) == "MSG bo {seen}\n" + withheld("mean {places}")
  })
}

fn flag_letter(position: Int) -> Char {
  Char.of(u32(Int('🇦') + position)) else panic("an alphabet has 26 letters")
}

test "no flag stands for a letter, or hides a word that it's put into" {
  var every_letter = Lists()
  for letter in "abcdefghijklmnopqrstuvwxyz".chars {
    expect every_letter.apply(:block("mean", "{letter}")) is none
  }

  lists = sample_lists()
  for pair in 0..26 * 26 {
    flag: Text = "{flag_letter(pair / 26)}{flag_letter(pair % 26)}"
    expect seen(every_letter, flag) == flag
    expect seen(lists, "{flag}c{flag}r{flag}{flag}ap{flag}class{flag}")
      == "{flag}**********{flag}class{flag}"
  }
}

test "a flag letter with no partner is masked just where the plain letter is" {
  position = each(0..26)
  for line in ["no_ob", "n o o b_", "_n o o b", "class_", "_diot", "he_l", "sh_t up", "a_s"] {
    plain = line.replace("_", "{Char(u8(Int('A') + position))}")
    expect (plain, masks_in(line.replace("_", "{flag_letter(position)}")))
      == (plain, masks_in(plain))
  }
}
