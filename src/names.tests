import calls { Edit }
import server/scenarios { TestClient, kill, start }
import ./account { joined, signed_in }
import ./main { play, restart }
import ./people { id_of }
import ./sample
import ./lessons

test "names read alike if only case, spacing, punctuation or unseen characters differ" {
  disguised = each(
    " zoë o'neil ",
    "Zoë  O'Neil",
    "Zoë\u{a0}O'Neil",
    "Zo\u{200b}ë O'Neil",
    "Zoe\u{308} O'Neil",
    "Zoe\u{34f}\u{308} O'Neil",
    "Zoë O\u{2019}Neil",
    "Zoë O'Neil\u{3164}",
    "Zoë O'Neil\u{2800}",
    "\u{ff3a}oë O'Neil",
  )
  expect read_alike(disguised, "Zoë O'Neil")
}

test "a letter, an accent or a digit tells two names apart" {
  expect not read_alike(each("Zoë O'Neill", "Zoe O'Neil", "Zoë O'Neil 2"), "Zoë O'Neil")
  expect not read_alike("王芳", "王伟")
}

test "a name is legible in any script, and with any kind of space" {
  expect is_legible(
    each("Zoe\u{308} O\u{2019}Neil ", "Dr\u{a0}Ash", "山田\u{3000}花子", "علی\u{200c}رضا", "דוד")
  )
}

test "no character that sets the direction of text is legible, wherever it's put" {
  ranges = unicode.property_ranges("Bidi_Control") else panic("no such property")
  for range in ranges.chunks(2) {
    for code in range[0]..=range[1] {
      mark = Char.of(code) else panic("not a character")
      for name in ["{mark}Ann Ash", "Ann {mark}Ash", "Ann Ash{mark}"] {
        expect not is_legible(name)
      }
    }
  }
}

fn names_seen_by(head: TestClient) -> List<Text> {
  head.send(Server.people.list()).map(person => person.name).sorted()
}

test "nobody is invited under a colleague's name" with scenarios {
  play(() => {
    (_, head) = (joined("ann"), signed_in("admin"))
    expect head.send(Server.people.invite("Ann", "other@example.com", :teacher)) fails e
      and e.message == "A colleague already has that name."
    expect names_seen_by(head) == ["Head of department", "ann"]
  })
}

test "nobody can sign with a colleague's name written backwards, or with no name" with scenarios {
  play(() => {
    (_, bo) = (joined("ann"), joined("bo"))

    // A browser draws the first as "ann", and the second as nothing.
    name = each("\u{202e}nna", "\u{3164}")
    expect bo.send(Server.account.rename(Edit.of("bo", name))) fails e and e.kind is :invalid
    expect signed_in("admin").send(Server.people.invite(name, "cy@example.com", :teacher)) fails e
      and e.kind is :invalid
  })
}

test "an invitation holds its name until it's withdrawn, and can be sent again" with scenarios {
  play(() => {
    (ann, head) = (joined("ann"), signed_in("admin"))
    for name in ["Sy", "Cy", "Cy"] {
      head.send(Server.people.invite(name, "cy@example.com", :teacher))
    }

    renaming = Server.account.rename(Edit.of("ann", "C.Y."))
    expect ann.send(renaming) fails e and e.message == "A colleague already has that name."
    head.send(Server.people.withdraw(id_of(head, "cy")))
    expect ann.send(renaming) succeeds
  })
}

test "a second head from the settings, or a sample teacher, is numbered if their name is taken"
    with scenarios {
  play(() => {
    _ = joined("ann").send(Server.account.rename(Edit.of("ann", "Dev Patel")))
    kill()
    start(["ADMIN_EMAIL=deputy@example.com"])
    deputy = signed_in("deputy")
    deputy.send(Server.sample.load("a-password"))
    expect names_seen_by(deputy) == [
      "Dev Patel",
      "Dev Patel 2",
      "Head of department",
      "Head of department 2",
      "Moira Lindsay",
      "Ruth Okafor",
    ]
  })
}

fn rename(teacher: TestClient, name: UserName) {
  _ = teacher.send(Server.account.rename(Edit.of(teacher.send(Server.account.me()).name, name)))
}

test "a name that's given up stays its owner's, who may go back to it" with scenarios {
  play(() => {
    ((head, ruth), dev) = (sample.loaded(), signed_in("dev"))
    refusal = "A colleague has had that name, so it stays theirs."
    rename(ruth, "Ruth Smith")
    if each(false, true) { restart() }
    expect rename(dev, "Ruth Okafor") fails e and e.message == refusal
    expect rename(dev, "ruth  okafor") fails e and e.message == refusal
    expect head.send(Server.people.invite("Ruth Okafor", "new@example.com", :teacher)) fails e
      and e.message == refusal
    expect dev.send(Server.lessons.get(2)).latest().saved.name == "Ruth Smith"

    rename(ruth, "Ruth Okafor")
    expect rename(dev, "Ruth Smith") fails e and e.message == refusal

    head.send(Server.people.invite("Sam Reed", "sam@example.com", :teacher))
    head.send(Server.people.withdraw(id_of(head, "sam")))
    expect rename(dev, "Sam Reed") succeeds
  })
}

test "a name that an invitation had before it was sent again is free" with scenarios {
  play(() => {
    (ann, head) = (joined("ann"), signed_in("admin"))
    head.send(Server.people.invite("Sy", "cy@example.com", :teacher))
    _ = joined("cy")
    expect rename(ann, "Sy") succeeds
  })
}

test "a second head from the settings isn't given the name that the first gave up" with scenarios {
  play(() => {
    rename(signed_in("admin"), "Hilary Head")
    kill()
    start(["ADMIN_EMAIL=deputy@example.com"])
    expect names_seen_by(signed_in("deputy")) == ["Head of department 2", "Hilary Head"]
  })
}
