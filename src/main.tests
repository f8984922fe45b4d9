// These tests run the real main on a simulated machine.
import server/scenarios { CommandResult, run_command, write_file }

fn with_tool(scene: fn()) {
  scenarios.run(main, autostart: false, files: [("in", "IŞIKLI SİLGİ\n")], scene)
}

test "the description comes from a file or from standard input" with scenarios {
  with_tool(() => {
    expect run_command("in") == CommandResult { stdout: "Işıklı silgi\n" }
    expect run_command("", input: "İPEK ŞAL") == CommandResult { stdout: "İpek şal" }
    expect run_command("-", input: "") == CommandResult {}
  })
}

test "a description that can't be read is refused" with scenarios {
  with_tool(() => {
    expect run_command("x")
      == CommandResult { exit_code: 2, stderr: "casefix: \"x\": no such file or folder\n" }
    write_file("latin5", [0xdd, 0x50])
    expect run_command("latin5")
      == CommandResult { exit_code: 2, stderr: "casefix: the description isn't UTF-8\n" }
  })
}

test "a wrong option is refused" with scenarios {
  with_tool(() => {
    result = run_command("in --name-list x")
    expect result.exit_code == 2 and result.stdout == "" and result.stderr.contains("--name-list")
  })
}

test "uncertain words go to standard error" with scenarios {
  with_tool(() => {
    expect run_command("", input: "ŞIK SLIM\nDSLR\n") == CommandResult {
      stdout: "Şık slım\nDSLR\n",
      stderr: "1:5: SLIM -> slım: its I became ı, but it may be foreign or typed without dots\n"
        + "2:1: DSLR kept: it may be an acronym or part of a model code\n",
    }

    expect run_command("", input: "DSLR ÇANTASI").stderr
      == "1:1: DSLR kept: it may be an acronym or part of a model code\n"
  })
}

test "a control character in an uncertain word doesn't reach the terminal" with scenarios {
  with_tool(() => {
    expect run_command("", input: "ŞIK KISA.LY/\u{1b}[31M").stderr
      .starts_with("1:5: KISA.LY/\u{fffd}[31M kept: ")
  })
}

test "--json prints both in one object" with scenarios {
  with_tool(() => {
    expect run_command("in --json")
      == CommandResult { stdout: `{"description":"Işıklı silgi\n","uncertain":[]}` + "\n" }
    expect run_command("--json", input: "ŞIK SLIM") == CommandResult {
      stdout: `{"description":"Şık slım","uncertain":[`
        + `{"typed":"SLIM","fixed":"slım","line":1,"column":5,"reasons":["dotless_i"]}]}`
        + "\n",
    }
  })
}

test "--names adds each list of names" with scenarios {
  with_tool(() => {
    write_file("brands", "LC Waikiki\n")
    write_file("places", "Iğdır\n")
    expect run_command("--names brands -n places", input: "YENİ LC WAIKIKI IĞDIR'DA")
      == CommandResult { stdout: "Yeni LC Waikiki Iğdır'da" }
    expect run_command("in --names x")
      == CommandResult { exit_code: 2, stderr: "casefix: \"x\": no such file or folder\n" }
  })
}

test "everyday phrases come out right, with nothing listed" with scenarios {
  with_tool(() => {
    for (typed, fixed) in [
      ("SİYAH İP ASKILI ELBİSE", "Siyah ip askılı elbise"),
      ("%100 BAL. KOKULU MUM <b>100</b> ADET", "%100 bal. Kokulu mum <b>100</b> adet"),
      ("%100 JÜT, %100 PVC. SÜZME BAL 100% DOĞAL", "%100 jüt, %100 PVC. Süzme bal 100% doğal"),
      ("ÜRÜN 40 M BEDENDİR\nBEDEN: 38-40 <b>M</b>", "Ürün 40 M bedendir\nBeden: 38-40 <b>M</b>"),
    ] {
      expect run_command("", input: typed) == CommandResult { stdout: fixed }
    }
  })
}

test "a length in metres is listed, even with BEDEN on the next line" with scenarios {
  with_tool(() => {
    expect run_command("--json", input: "KABLO BOYU 38 M\nBEDEN TABLOSU") == CommandResult {
      stdout: `{"description":"Kablo boyu 38 m\nBeden tablosu","uncertain":[`
        + `{"typed":"38 M","fixed":"38 m","line":1,"column":12,"reasons":["unit"]}]}`
        + "\n",
    }
  })
}

test "--words leaves names, codes and addresses alone" with scenarios {
  with_tool(() => {
    write_file("words.txt", "slim-\nmini\nphilips\niso\n")
    write_file("names.txt", "Mini Cooper\n")
    expect run_command(
      "--words words.txt --names names.txt",
      input: "PHILIPS MINI FAN, MINI COOPER İÇİN. ISO BELGELİ SLIM-X200, WWW.SLIM.COM ADRESİNDE. "
        + "YENİ SLIM'I DENEYİN\n",
    )
      == CommandResult {
        stdout: "Philips mini fan, Mini Cooper için. ISO belgeli SLIM-X200, WWW.SLIM.COM adresinde. "
          + "Yeni slim'i deneyin\n",
        stderr: "1:49: SLIM-X200 kept: it may be a model code, or a word joined to a number\n",
      }
  })
}

test "a wrong line in a word list is refused, with its file and number" with scenarios {
  with_tool(() => {
    expected = "expected two or more small letters, as in slim or kalite-\n"
    write_file("good.txt", "fit\n")
    write_file("words.txt", "# words\nslim\nslim fit\n")
    for options in ["--words words.txt", "--words good.txt --words words.txt"] {
      expect run_command(options, input: "SLIM FIT GÖMLEK\n")
        == CommandResult { exit_code: 2, stderr: "casefix: words.txt:3: {expected}" }
    }

    write_file("words.txt", "Slim\n")
    expect run_command("--words words.txt --json", input: "SLIM FIT GÖMLEK\n")
      == CommandResult { exit_code: 2, stderr: "casefix: words.txt:1: {expected}" }
  })
}

test "a word list that can't be read is refused" with scenarios {
  with_tool(() => {
    expect run_command("in --words x")
      == CommandResult { exit_code: 2, stderr: "casefix: \"x\": no such file or folder\n" }
    write_file("latin5", [0x69, 0xe7])
    result = run_command("in --words latin5")
    expect result.exit_code == 2 and result.stdout == "" and result.stderr.contains("latin5")
  })
}

test "--words settles the words that it lists, and no others" with scenarios {
  with_tool(() => {
    write_file("words.txt", "# foreign words\nslim\n\n  fit \npremium\nshirt\n")
    input = "SLIM FIT GÖMLEK, PRE<b>MI</b>UM T-SHIRT. IŞIKLI WIRELESS KILIF, "
      + "FITNESS İÇİN. Bu SLIM bir model."
    stdout = `{"description":"Slim fit gömlek, pre<b>mi</b>um T-shirt. Işıklı wıreless kılıf, `
      + `fıtness için. Bu SLIM bir model.",`
      + `"uncertain":[`
      + `{"typed":"WIRELESS","fixed":"wıreless","line":1,"column":49,"reasons":["dotless_i"]},`
      + `{"typed":"FITNESS","fixed":"fıtness","line":1,"column":65,"reasons":["dotless_i"]},`
      + `{"typed":"SLIM","fixed":"SLIM","line":1,"column":82,"reasons":["emphasis"]}]}`
      + "\n"
    expect run_command("--words words.txt --json", input: input) == CommandResult { stdout }
  })
}

test "several word lists make one, in either order" with scenarios {
  with_tool(() => {
    write_file("a.txt", "ürün-\nkalite-\nsiz-\nbiz-\n")
    write_file("b.txt", "için\ngaranti-\nteslim-\n")
    input = "URUNLERIMIZ KALITELIDIR, SIZIN ICIN GARANTILI\nTESLIMATI BIZDEN"
    stdout = `{"description":"Urunlerimiz kalitelidir, sizin icin garantili\nTeslimatı bizden",`
      + `"uncertain":[`
      + `{"typed":"TESLIMATI","fixed":"Teslimatı","line":2,"column":1,"reasons":["dotless_i"]}]}`
      + "\n"
    expect run_command("--words a.txt --words b.txt --json", input: input)
      == CommandResult { stdout }
    expect run_command("--words b.txt --words a.txt --json", input: input)
      == CommandResult { stdout }
  })
}

test "word_spelling lists a tie, and a capital with no dot" with scenarios {
  with_tool(() => {
    write_file("words.txt", "iade\nsinir\nsınır\n")
    input = "IADE İÇİN SINIR YOK\nKOLAY IADE, SİNİR YOK"
    stdout = `{"description":"Iade için sınır yok\nKolay iade, sinir yok",`
      + `"uncertain":[`
      + `{"typed":"IADE","fixed":"Iade","line":1,"column":1,"reasons":["word_spelling"]},`
      + `{"typed":"SINIR","fixed":"sınır","line":1,"column":11,"reasons":["word_spelling"]}]}`
      + "\n"
    expect run_command("--words words.txt --json", input: input) == CommandResult { stdout }
  })
}

test "word_spelling lists a name whose capital has no dot" with scenarios {
  with_tool(() => {
    write_file("words.txt", "çevirmen\nismail\ndemir\n")
    stdout = `{"description":"Cevirmen: Ismail Demir","uncertain":[`
      + `{"typed":"ISMAIL","fixed":"Ismail","line":1,"column":11,"reasons":["word_spelling"]}]}`
      + "\n"
    expect run_command("--words words.txt --json", input: "CEVIRMEN: ISMAIL DEMIR")
      == CommandResult { stdout }
  })
}

test "a file of HTML is fixed by its marks and a list of names" with scenarios {
  with_tool(() => {
    write_file("names.txt", "# brands\n.NET\nLC Waikiki\n")
    write_file(
      "ilan.html",
      `<p lang="und" xml:lang="en">SLIM FIT</p><p lang="az">QIRMIZI</p>`
        + "<address>IŞIK SOK. NO 5</address><p>YENİ .NET VE LC WAIKIKI'DE</p>\n",
    )
    expect run_command("ilan.html --names names.txt") == CommandResult {
      stdout: `<p lang="und" xml:lang="en">Slim fit</p><p lang="az">Qırmızı</p>`
        + "<address>IŞIK SOK. NO 5</address><p>Yeni .NET ve LC Waikiki'de</p>\n",
      stderr: "1:54: QIRMIZI -> Qırmızı: "
        + "its I became ı, but it may be foreign or typed without dots\n",
    }
  })
}
