import server/scenarios { anonymous }
import ./main { play }
import ./unit { new_unit }
import ./writing

test "the spreadsheet has every entry's results, and is only for those who are signed in"
    with scenarios {
  play(() => {
    lab = new_unit()
    _ = lab.confirmed("WordStar > Word 6 > RTF", kept: ["Tables"], lost: ["Bold"])
    var filled = lab.form("RTF > Writer > PDF", lost: ["Tables"])
    filled.findings[0].remark = "They become tabs"
    filled.method = "=1+1"
    _ = lab.bo.send(Server.writing.add(filled))

    sheet = lab.cy.get("/entries.csv").body
    expect sheet.starts_with("\u{feff}")  // Excel needs this mark, which `lines` skips.
    expect sheet.replace("\"", "").lines() == [
      "From,Program,To,Status,Written by,Confirmed by,Method,Test file,Bold,Tables",
      "WordStar,Word 6,RTF,confirmed,Ann,Bo,Open it in Word 6, and save it as RTF.,,lost,kept",
      "RTF,Writer,PDF,waiting,Bo,,'=1+1,,untested,lost: They become tabs",
    ]
    expect anonymous().get("/entries.csv").status() == 401
  })
}
