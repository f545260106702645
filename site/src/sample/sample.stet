// The sample run, printed as each of its two systems would print it.
import ../rules/run { Both }
import ./billing { Bill }

pub const size = 4000

const header = "account,customer,tariff,region,channel,usage,rate,charge,tax_percent,tax,adjustment,service_fee,total,paid,billed_to_date,contract_end"

pub fn outputs(count: Size = size) -> Both<Text> {
  // Each system drops a record or two that the other one has.
  accounts = billing.invent_accounts(count + 3)
  legacy = billing.bill_on_mainframe(accounts[..count + 2]).map(mainframe_line)
  replacement = billing.bill_on_replacement(accounts[2..]).map(replacement_line)
  Both {
    legacy: "{header.upper_ascii().replace("_", "-").replace(",", "|")}\n{legacy.join("\n")}\n",
    replacement: "{header}\n{replacement.join("\n")}\n",
  }
}

fn mainframe_line(bill: Bill) -> Text {
  var cells = cells_of(
    bill,
    cents => "{decimal(cents.abs(), 2).pad_start(8, '0')}{if cents < 0 { "-" } else { " " }}",
  )
  cells[0] = cells[0].pad_start(8, '0')
  cells[1] = cells[1].pad_end(16)
  cells[2] = cells[2].pad_end(8)
  cells[3] = cells[3].pad_end(5)
  cells[4] = cells[4].pad_end(6)
  cells[5] = cells[5].pad_start(5, '0')
  cells[8] = cells[8].pad_start(4, '0')
  cells[15] = cells[15].replace("-", "")
  cells.join("|")
}

fn replacement_line(bill: Bill) -> Text { cells_of(bill, cents => decimal(cents, 2)).join(",") }

fn cells_of(bill: Bill, money: fn(Int) -> Text) -> List<Text> {
  account = bill.account
  [
    "{account.number}",
    account.customer,
    account.tariff.name.upper_ascii(),
    account.region.name.upper_ascii(),
    account.channel.name.upper_ascii(),
    "{account.usage}",
    decimal(account.rate, 4),
    money(bill.charge),
    decimal(account.region.tax_per_mille, 1),
    money(bill.tax),
    money(account.adjustment),
    money(account.service_fee),
    money(bill.total()),
    money(account.paid),
    money(account.billed_to_date),
    "{account.contract_end}",
  ]
}

fn decimal(units: Int, places: Size) -> Text {
  scale = 10.pow(places)
  sign = if units < 0 { "-" } else { "" }
  "{sign}{units.abs() / scale}.{(units.abs() % scale).zero_pad(places)}"
}
