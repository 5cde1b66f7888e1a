// What the command says about a file.
import printf
import ./arrivals { Arrival }
import ./drop_folder { Skipped }
import ./formats { Format }
import ./ledger { Fate }
import ./notices { Notice }
import ./numbers { Position, ReceiptNumber }

// Partners choose the names, so one could otherwise forge a line or control the terminal.
pub fn safe(name: Str) -> Text { printf.replace_control_chars(name) }

pub fn entry_line(at: Position, arrival: Arrival, fate: Fate) -> Text {
  "{label(at, arrival)}: {describe(arrival, fate)}"
}

pub fn notice_line(arrival: Arrival, notice: Notice) -> Text {
  "{label(notice.at, arrival)}: {describe_notice(arrival, notice)}"
}

fn label(at: Position, arrival: Arrival) -> Text {
  "#{ReceiptNumber.at(at)} {safe(arrival.seen.name)}"
}

pub fn partners_line(partners: Set<Text>) -> Text {
  names = if partners.is_empty() { "none" } else { partners.keys().sorted().join(", ") }
  "partners are now: {safe(names)}"
}

pub fn count_line(partner: Str, count: Int) -> Text {
  "{safe(partner)}: {count.with_noun("order")}"
}

pub fn skipped_line(skipped: Skipped, max_bytes: Int) -> Text {
  reason = match skipped.reason {
    :changing => "still changing, so left for the next run"
    :not_csv => "ignored, since its name doesn't end in .csv"
    :oversized => "over {max_bytes} bytes, so left until --max-size is raised"
    :unreadable(error) => "can't be read: {error}"
  }

  "{safe(skipped.name)}: {reason}"
}

pub fn describe(arrival: Arrival, fate: Fate) -> Text {
  var text = ""
  match fate.outcome {
    :imported(replaced) => {
      :counted(rows) = arrival.quality else panic("an imported file has a header")
      text.add("imported {rows.good.with_noun("row", "rows")}")
      if rows.bad > 0 { text.add(", set aside {rows.bad.with_commas()}") }
      if replaced is some(file) { text.add(", replacing #{file}") }
    }
    :duplicate(original, kept) => {
      text.add("duplicate of #{original}")
      if kept is some(file) { text.add(", so it doesn't replace #{file}") }
    }
    :finished(original, none) => text.add("duplicate of #{original}, which is back in force")
    :finished(original, some(file)) =>
      text.add("duplicate of #{original}, which undoes its parts but stays replaced by #{file}")
    :rejected => text.add("rejected, since {why_rejected(arrival)}")
    :withdrawn => text.add("withdrawn")
  }

  if fate.replaced_by is some(file) { text.add("; later replaced by #{file}") }
  if fate.undone_by is some(receipt) { text.add("; later undone by #{receipt}") }
  text
}

pub fn describe_notice(arrival: Arrival, notice: Notice) -> Text {
  text = describe(arrival, notice.fate)
  leftover = notice.leftover else return text
  "{text}; #{leftover} is only its start, and is still imported"
}

// Words a format as partners.ini does.
pub fn describe_format(format: Format) -> Text {
  Format { separator, decimal, dates, headings } = format
  var text = "separator = {separator.name}, decimal = {decimal.name}, dates = {dates.pattern}"
  for heading in headings { text.add(", {heading.column.name} = {safe(heading.text)}") }
  text
}

fn why_rejected(arrival: Arrival) -> Text {
  match arrival.quality {
    :unusable(reason) => reason
    :counted(rows) if rows.good == 0 => "it has no valid row"
    :counted(rows) => {
      share = "{rows.bad.with_commas()} of {(rows.good + rows.bad).with_commas()}"
      "over {arrival.max_bad_percent}% of its rows are bad ({share})"
    }
  }
}
