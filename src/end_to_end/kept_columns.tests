// What --keep publishes, and the records that it mustn't.
import server/scenarios { CommandResult }
import ../main { run }
import ../test_support/fixtures { adults_at_oak, output_header, placeholder_reason, report_of }

with scenarios

const kept_card_reason = "a kept cell holds its card number"

test "kept columns are published, sorted within the group, and can't run as formulas" {
  input = """
    use,card,name,age,start,branch,minutes
    web,1,Ada,30,2027-01-04T09:00,Oak,60
    "mail, print",2,Ben,30,2027-01-04T09:01,Oak,30
    =1+1,3,Cleo,30,2027-01-04T09:02,Oak,30
    """
  expect run(input, "-k 3 --keep minutes --keep use").stdout.lines() == [
    "{output_header.trim()},minutes,use",
    `"18","64","2027-01-04T09:00","2027-01-04T10:00","Oak","30","'=1+1"`,
    "{adults_at_oak},30,\"mail, print\"",
    "{adults_at_oak},60,web",
  ]
}

test "kept columns come in the options' order, and the rows are sorted by each in turn" {
  input = """
    use,branch,name,start,age,card,room
    web,Oak,Ada,2027-01-04T09:00,30,101,B
    "mail, print",Oak,Ben,2027-01-04T09:01,30,102,A
    =1+1,Oak,Cleo,2027-01-04T09:02,30,103,A
    """
  expect run(input, "-k 3 --keep room --keep use") == CommandResult {
    stdout: """
      {output_header.trim()},room,use
      "18","64","2027-01-04T09:00","2027-01-04T10:00","Oak","A","'=1+1"
      {adults_at_oak},A,"mail, print"
      {adults_at_oak},B,web

      """,
    stderr: "blur-sessions: read 3, released 3, withheld 0\n",
  }
}

test "a record is withheld if a kept cell holds its card" {
  input = """
    card,age,start,branch,note
    2100417,34,2027-01-04T09:02,Oak,renewed card 2100417
    2100982,29,2027-01-04T09:11,Oak,web
    2100355,31,2027-01-04T09:24,Oak,printing
    """
  expect run(input, "-k 2 --keep note") == CommandResult {
    exit_code: 1,
    stdout: "{output_header.trim()},note\n{adults_at_oak},printing\n{adults_at_oak},web\n",
    stderr: report_of([2], kept_card_reason, "read 3, released 2, withheld 1"),
  }
}

test "a card is found in any kept cell, however it's spelled there" {
  input = """
    card,age,start,branch,use,note
    00A21004,34,2027-01-04T09:02,Oak,web,lost a-21 0045
    2100982,29,2027-01-04T09:11,Oak,web,
    """
  expect run(input, "-k 2 --keep use --keep note") == CommandResult {
    exit_code: 1,
    stdout: "{output_header.trim()},use,note\n",
    stderr: report_of([2], kept_card_reason, "read 2, released 0, withheld 2"),
  }
}

test "a barcode's digits are sought in kept cells, and can be a placeholder" {
  input = """
    card,age,start,branch,note
    A21004170B,30,2027-01-04T09:02,Oak,renewed 21004170
    A9999999B,30,2027-01-04T09:05,Oak,games
    no card,30,2027-01-04T09:07,Oak,games
    A21009820B,41,2027-01-04T09:12,Oak,web
    21003550,50,2027-01-04T09:22,Oak,printing
    """
  options = "-k 2 --keep note --not-a-card {each("9999999", "C09999999D")} --not-a-card 'NO CARD'"
  expect run(input, options) == CommandResult {
    exit_code: 1,
    stdout: "{output_header.trim()},note\n{adults_at_oak},printing\n{adults_at_oak},web\n",
    stderr: "blur-sessions: line 2 is withheld: {kept_card_reason}\n"
      + report_of([3, 4], placeholder_reason, "read 5, released 2, withheld 3"),
  }
}

test "a short card isn't looked for, and a column that isn't kept doesn't matter" {
  input = """
    card,age,start,branch,minutes,note
    30,34,2027-01-04T09:02,Oak,30,
    0012345,29,2027-01-04T09:11,Oak,12345,
    2100417,31,2027-01-04T09:24,Oak,15,renewed card 2100417
    """
  rows = ["12345", "15", "30"].map(minutes => "{adults_at_oak},{minutes}\n")
  expect run(input, "-k 2 --keep minutes") == CommandResult {
    stdout: "{output_header.trim()},minutes\n" + rows.join(""),
    stderr: "blur-sessions: read 3, released 3, withheld 0\n",
  }
}
