// Two invented billing systems, with defects planted in both. They count in whole cents and share
// no code with the page's rules, so the tests can use them to tell what the page should find.
import random
import time

pub type Tariff = home | business | farm | solar
pub type Channel = online | paper | branch

pub table Region | tax_per_mille: Int {
  north          | 50
  east           | 75
  south          | 100
  west           | 50
}

// The rate is in ten-thousandths of a dollar, and the other amounts are in cents.
pub data Account {
  number: Int,
  customer: Text,
  tariff: Tariff,
  region: Region,
  channel: Channel,
  usage: Int,
  rate: Int,
  adjustment: Int,
  service_fee: Int,
  paid: Int,
  billed_to_date: Int,
  contract_end: time.Date,
}

pub data Bill { account: Account, charge: Int, tax: Int }

pub fn Bill.total(self) -> Int { @charge + @tax + @account.adjustment + @account.service_fee }

const first_names: List<Text> = [
  "Ada", "Bram", "Chidi", "Dolores", "Emeka", "Freya", "Gustavo", "Hana", "Imogen", "Jun", "Kwame",
  "Leila", "Mateo", "Noor", "Oskar", "Priya",
]

const last_names: List<Text> = [
  "Abara", "Brandt", "Castellanos", "Diaz", "Eze", "Fontaine", "Goh", "Haddad", "Ito", "Jensen",
  "Kowalski", "Lund", "Mbeki", "Novak", "Okafor", "Park", "Quinn", "Rossi", "Sato", "Tran",
]

pub fn invent_accounts(count: Size) -> List<Account> {
  var rng = random.new(1959), accounts = List<Account>()
  for i in 0..count {
    accounts.push(invent_account(edit rng, 410_000 + 7 * i + rng.below(7)))
  }

  accounts
}

fn invent_account(edit rng: random.Rng, number: Int) -> Account {
  tariff: Tariff = match rng.below(100) {
    0..=61 => :home
    62..=77 => :business
    78..=85 => :farm
    else => :solar
  }

  usage = if tariff == :business { rng.between(900, 40_000) } else { rng.between(90, 2600) }
  is_adjusted = rng.chance(if tariff == :solar { 0.9 } else { 0.2 })
  year = 2027 + rng.below(if tariff == :solar { 36 } else { 6 })
  Account {
    number,
    customer: "{first_names[rng.below(first_names.size)]} {last_names[rng.below(last_names.size)]}",
    tariff,
    region: Region.all[rng.below(Region.all.size)],
    channel: Channel.all[rng.below(Channel.all.size)],
    usage,
    rate: rng.between(1100, 2400),
    adjustment: if is_adjusted { rng.between(-9000, 1500) } else { 0 },
    service_fee: 25 * rng.between(20, 120),
    paid: usage * rng.between(12, 22) + rng.below(100),
    billed_to_date: usage * rng.between(60, 480) + rng.below(100),
    contract_end: time.Date.of(year, rng.between(1, 12), rng.between(1, 28))
      else panic("every month has 28 days"),
  }
}

pub fn bill_on_mainframe(accounts: [Account]) -> List<Bill> {
  accounts.map(account => {
    charge = (account.usage * account.rate + 50) / 100
    exact_tax = charge * account.region.tax_per_mille

    // Defect: the tax is rounded half to even.
    is_even_tie = exact_tax % 2000 == 500
    tax = (exact_tax + 500) / 1000 - (if is_even_tie { 1 } else { 0 })

    // Defects: a name has room for 16 letters, and the running total for five digits of dollars.
    kept = Account {
      ..account,
      customer: account.customer.first_bytes(16).trim(),
      billed_to_date: account.billed_to_date % 100_000_00,
    }

    Bill { account: kept, charge, tax }
  })
}

pub fn bill_on_replacement(accounts: [Account]) -> List<Bill> {
  misposted(accounts.map(migrated)).map(account => {
    // Defect: the commercial tariffs' charges are truncated.
    half_cent = if account.tariff is :business | :farm { 0 } else { 50 }
    charge = (account.usage * account.rate + half_cent) / 100
    Bill { account, charge, tax: (charge * account.region.tax_per_mille + 500) / 1000 }
  })
}

fn migrated(account: Account) -> Account {
  var changed = account

  // Defect: solar credits that were keyed in from paper lose their sign.
  if account.tariff == :solar and account.channel == :paper {
    changed.adjustment = account.adjustment.abs()
  }

  // Defect: years are kept as two digits, and 50 is read as 1950.
  if account.contract_end.year >= 2050 { changed.contract_end.year -= 100 }

  // Defect, which no habit explains: a levy is moved from the fee to the adjustment.
  if account.tariff == :farm and account.region == :east {
    changed.service_fee -= 25
    changed.adjustment += 25
  }

  changed
}

// Defect, which no habit explains: some payments at northern branches go to each other's accounts.
fn misposted(take accounts: List<Account>) -> List<Account> {
  affected = List
    .filled_by(accounts.size, i => i)
    .filter(
      i => accounts[i].channel == :branch
        and accounts[i].region == :north
        and accounts[i].number % 3 == 0
    )
  for pair in affected.chunks(2) {
    [a, b] = pair else continue
    (accounts[a].paid, accounts[b].paid) = (accounts[b].paid, accounts[a].paid)
  }

  accounts
}
