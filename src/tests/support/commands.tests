// Helpers for the tests that run the real command, inside `with_tool`.
import server/scenarios { CommandResult, read_file, run_command, write_file }
import ../../helpers { header }

pub const run = "run --drop drop --store store"
pub const list = "list --store store"
pub const count = "partners --store store"

// Makes an order file from words such as "A5", which is an order with the key A for 5 pens. A
// quantity of 0 makes a bad row.
pub fn sheet(words: Str) -> Text {
  header + words.words().map(word => "{word[..1]},Ann,pen,{word[1..]},1.50,2027-01-05\n").join("")
}

// Returns a file of orders that are numbered from `first` on.
pub fn numbered(first: Int, size: Size, quantity: Int = 1) -> Text {
  header + List.filled_by(size, at => "O{first + at},Ann,pen,{quantity},1.50,2027-01-05\n").join("")
}

pub fn upload(name: Str, words: Str) { write_file("drop/{name}", sheet(words)) }

pub fn upload_and_run(name: Str, words: Str) {
  upload(name, words)
  expect run_command(run).exit_code == 0
}

pub fn declare(text: Str) { write_file("store/partners.ini", text) }

// Leaves acme/a.csv rejected, by a format that can't read its prices.
pub fn reject_by_format(words: Str) {
  declare("[acme]\ndecimal = comma")
  upload("acme/a.csv", words)
  expect run_command(run).exit_code == 1
}

pub fn withdrawal(file: Str) -> CommandResult { run_command("withdraw {file} --store store") }

pub fn printed(line: Str, exit_code: Int = 0) -> CommandResult {
  CommandResult { exit_code, stdout: "{line}\n" }
}

pub fn oversized(name: Str, limit: Int) -> CommandResult {
  printed("{name}: over {limit} bytes, so left until --max-size is raised", exit_code: 1)
}

// Returns the master table as words such as "A5@a.csv:2", which end with where the row came from.
pub fn table_words() -> Text {
  text = read_file("store/master.csv") else panic("there's no master table")
  text.lines()[1..]
    .map(line => {
      cells = line.split(',').list()
      "{cells[0]}{cells[3]}@{cells[6]}:{cells[8]}"
    })
    .join(" ")
}

// Returns a receipt's lines, without the one that has the time.
pub fn receipt(number: Int) -> List<Text> {
  text = read_file("store/receipts/{number.zero_pad(6)}.txt") else return []
  text.lines().filter_map(line => if line.starts_with("Received:") { none } else { "{line}" })
}

// These have the time of arrival in them, which differs from one try to the next.
pub const timed_files: List<Text> = [
  "store/ledger.json", "store/receipts/000002.txt", "store/receipts/000003.txt",
]

pub const has_zero = "rejected, since it has a zero byte, so it's half uploaded or isn't UTF-8"

pub const coras_format = """
  [cora]
  separator = semicolon
  decimal = comma
  dates = DD.MM.YYYY
  order_id = Bestellnr
  customer = Kunde
  sku = Artikel
  quantity = Menge
  unit_price = Preis
  order_date = Datum
  """

pub const coras_file = """
  Bestellnr;Kunde;Artikel;Menge;Preis;Datum
  1001;Müller, Eva;pen;2;1,50;05.01.2027
  ;;;;;
  1002;Roth;ink;1;4;6.1.2027

  """
