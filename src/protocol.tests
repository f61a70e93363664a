import unicode
import ./helpers { phrase }

test "a thing has an id, a kind, a room and any features" {
  expect parse("THING Lamp-1  Desk Lamp , study,tall, 60 watt, tall ") == :thing(Thing {
    id: "Lamp-1",
    kind: phrase("desk lamp"),
    room: phrase("study"),
    features: [phrase("tall"), phrase("60 watt")],
  })
}

test "a request that can't be read is told which field is wrong" {
  for (line, reply) in [
    ("", "ERR unknown"),
    ("thing a lamp, hall", "ERR unknown"),
    ("FULL please", "ERR unknown"),
    ("THING", "ERR bad id"),
    ("THING é lamp, hall", "ERR bad id"),
    ("REMOVE a b", "ERR bad id"),
    ("THING a", "ERR bad kind"),
    ("THING a burner 2, kitchen", "ERR bad kind"),
    ("THING a lamp", "ERR bad room"),
    ("THING a lamp, living--room", "ERR bad room"),
    ("THING a lamp, hall,", "ERR bad features"),
    ("THING a lamp, hall, \u{3164}", "ERR bad features"),
    ("THING a lamp, hall, a, b, c, d, e, f, g", "ERR bad features"),
    ("EVENT", "ERR bad id"),
    ("EVENT a", "ERR bad message"),
    ("STATE", "ERR bad id"),
    ("STATE é Power:", "ERR bad id"),
    ("STATE h", "ERR bad name"),
    ("STATE h power", "ERR bad name"),
    ("STATE h is on", "ERR bad name"),
    ("STATE h : is on", "ERR bad name"),
    ("STATE h power : is on", "ERR bad name"),
    ("STATE h is on at 07:05", "ERR bad name"),
    ("STATE h Power:", "ERR bad name"),
    ("STATE h door-1: is open", "ERR bad name"),
    ("STATE h é: is on", "ERR bad name"),
    ("STATE h {"n".repeat(33)}: is on", "ERR bad name"),
    ("STATE h power:", "ERR bad message"),
    ("STATE h temp: 20 degrees", "ERR bad message"),
    ("STATE h power: is on\rSAY Run", "ERR bad message"),
    ("CLEAR", "ERR bad id"),
    ("CLEAR é Power", "ERR bad id"),
    ("CLEAR h", "ERR bad name"),
    ("CLEAR h power:", "ERR bad name"),
    ("CLEAR h power fan", "ERR bad name"),
    ("STATUS", "ERR bad topic"),
    ("STATUS all lamps", "ERR bad topic"),
    ("STATUS room", "ERR bad topic"),
    ("STATUS kind burner 2", "ERR bad topic"),
    ("STATUS thing é", "ERR bad topic"),
    ("FOLLOW", "ERR bad topic"),
    ("FOLLOW all lamps", "ERR bad topic"),
    ("UNFOLLOW room", "ERR bad room"),
  ] {
    expect rejection_of(line) == reply
  }
}

test "a state's name ends at the first colon after the id" {
  (name, gap) = (each("temp", "0", "z9".repeat(16)), each("", " ", "  "))
  expect parse("STATE a:1  {name}:{gap}is due:  07:05 ")
    == :state("a:1", Name(name), "is due:  07:05")
}

test "a comma between two digits is refused, wherever it is in a description" {
  described = each(
    "heater, shed, 1,200 watt",
    "heater, shed, 1,5 kw",
    "heater, bedroom 2,100 watt",
    "1,200 watt heater, shed",
    "heater, shed, model 1,2",
  )
  expect rejection_of("THING a {described}") == "ERR bad number"
}

test "a comma may be beside a number, or inside an id" {
  expect parse("THING 1,2 heater,2nd bedroom 2, 1200 watt,1.5 metre 3,red") == :thing(Thing {
    id: "1,2",
    kind: phrase("heater"),
    room: phrase("2nd bedroom 2"),
    features: [phrase("1200 watt"), phrase("1.5 metre 3"), phrase("red")],
  })
}

test "no invisible character can tell two things apart, or stand for a message's first letter" {
  for code in 0..=0x10ffff {
    c = Char.of(u32(code)) else continue
    if not unicode.is_default_ignorable(c) { continue }
    expect rejection_of("THING a lamp{c}, hall") == "ERR bad kind"
    expect rejection_of("THING a lamp, ha{c}ll") == "ERR bad room"
    expect rejection_of("THING a lamp, hall, {c}") == "ERR bad features"
    expect rejection_of("EVENT a {c}100 watts") == "ERR bad message"
  }
}

// Every place where a request has a phrase, marked by a *.
const phrase_places = [
  "THING a * lamp, hall",
  "THING a lamp, * room",
  "THING a lamp, hall, red, *",
  "FOLLOW room *",
  "FOLLOW kind * lamp",
  "UNFOLLOW room *",
  "UNFOLLOW kind * lamp",
  "STATUS room *",
  "STATUS kind * lamp",
]

test "between two letters of any phrase, a curly apostrophe is a straight one" {
  longest = "{"a".repeat(38)}’s"
  for place in phrase_places {
    for word in [
      "Ann’s",
      "ANN’S",
      "rock’n’roll",
      "o'neil’s",
      "l’été",
      "Jose\u{301}’s",
      "сім’я",
      "1a’b2",
      longest,
    ] {
      line = place.replace("*", word)
      expect parse(line) == parse(line.replace("’", "'"))
    }
  }
}

test "in any phrase, İ is an i, even in counting a word's bytes" {
  for place in phrase_places {
    for word in ["İpek", "İZMİR", "ALİ’S", "wİ-fİ", "1İ2", "İ".repeat(40)] {
      for letter in ["İ", "I\u{307}"] {
        expect parse(place.replace("*", word.replace("İ", letter)))
          == parse(place.replace("*", word.replace("İ", "i")))
      }
    }

    expect rejection_of(place.replace("*", "İ".repeat(41))) is not none
  }
}

test "anywhere else in a phrase, a curly apostrophe is refused" {
  for place in phrase_places {
    for word in [
      "’", "’tis", "kids’", "kids’ den", "a ’b", "a’’b", "a'’b", "a.’b", "5’6", "80’s", "a’1",
      "ann‘s",
    ] {
      expect rejection_of(place.replace("*", word)) == rejection_of(place.replace("*", "-"))
    }
  }
}

test "a word of any phrase may have three hyphens, each between two letters or digits" {
  for place in phrase_places {
    for word in ["Wi-Fi", "4-slice", "1-2", "1.5-litre", "é-é", "ann’s-den", "state-of-the-art"] {
      expect rejection_of(place.replace("*", word)) is none
    }

    refusal = rejection_of(place.replace("*", "?")) else panic("that isn't a word")
    for word in [
      "-", "-18", "en-", "a--b", "a - b", "a- b", "a -b", "a.-b", "a-.5", "a'-b", "a-’b",
      "a-b-c-d-e",
    ] {
      expect rejection_of(place.replace("*", word)) == refusal
    }
  }
}

test "a kind with hyphens is accepted just when its last word and its noun begin with letters" {
  place = each("THING a *, hall", "FOLLOW kind *", "UNFOLLOW kind *", "STATUS kind *")
  refusal = rejection_of(place.replace("*", "?")) else panic("that isn't a word")
  parts = ["alarm", "co2", "été", "two", "2", "2nd", "3d", "1.5"]
  for first in parts {
    for middle in ["", "2-", "smoke-"] {
      for noun in parts {
        is_good = not first[0].is_digit() and not noun[0].is_digit()
        word = "{first}-{middle}{noun}"
        expect rejection_of(place.replace("*", "big {word}"))
          == if is_good { none } else { some(refusal) }
        expect rejection_of(place.replace("*", "{word} alarm")) is none
      }
    }
  }
}

fn rejection_of(line: [u8]) -> Text? {
  _ = parse(line) catch reason { return reason.reply() }
  none
}

test "no line makes the parser panic" (rest: List<u8>) {
  start = each("", "THING ", "THING a lamp, ", "EVENT a ", "FOLLOW kind ", "STATE a ", "STATE a n:")
  _ = rejection_of(concat([start, rest]))
}
