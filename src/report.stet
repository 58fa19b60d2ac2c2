// Lays out an assessment for people to read.

pub module

import printf
import unicode
import ./charges { Charge }
import ./coverage { Need }
import ./market { Market }
import ./money { Money }
import ./royalties { Account, Assessment, Saving }

pub fn text(assessment: Assessment) -> Text {
  var sections = assessment.markets.map(market_section)
  if not assessment.accounts.is_empty() { sections.push(accounts_section(assessment.accounts)) }
  if not assessment.savings.is_empty() { sections.push(savings_section(assessment.savings)) }
  sections.push(summary(assessment))
  sections.join("\n")
}

fn market_section(market: Market) -> Text {
  sale = market.sale
  var out = "Made in {sale.made_in}, sold in {sale.sold_in}: "
  out.add("{sale.units.with_noun("device")} at {figure(sale.device_price)}\n")
  for charge in market.charges {
    add_group(edit out, "{charge.license}: {working(charge)}", charge.pays_for)
  }

  add_group(edit out, "Covered by suppliers", market.supplied)
  add_group(edit out, "Unlicensed", market.unlicensed)
  out + "  Royalties: {figure(market.per_device)} per device, {figure(market.total)} in all\n"
}

// What's due, and how it came about if that isn't just the fees.
fn working(charge: Charge) -> Text {
  var steps: List<Text> = ["fees {figure(charge.fees)}"]
  limited = after_floor_and_cap(charge)
  if limited > charge.fees { steps.push("raised to the floor of {figure(limited)}") }
  if limited < charge.fees { steps.push("capped at {figure(limited)}") }

  discount = charge.regional_discount
  is_rate_stopped = discount < charge.regional_offered
  if discount > 0 or is_rate_stopped {
    held = if is_rate_stopped { ", stopped at the floor" } else { "" }
    steps.push("regional discount {figure(discount)}{held}")
  }

  for cut in charge.cuts {
    held = if cut.taken < cut.offered { " and stops at the floor" } else { "" }
    steps.push("reduction {cut.step} takes {figure(cut.taken)}{held}")
  }

  with_steps(figure(charge.due), steps)
}

// A charge doesn't record this amount. Only the regional discount and the cuts come off after it,
// so adding them back to what's due gives it exactly.
fn after_floor_and_cap(charge: Charge) -> Money {
  charge.due + charge.cuts.sum(cut => cut.taken) + charge.regional_discount
}

// The first step is the starting amount, which says nothing new if no other step follows.
fn with_steps(outcome: Str, steps: [Text]) -> Text {
  if steps.size == 1 { outcome } else { "{outcome} ({steps.join("; ")})" }
}

fn add_group(edit out: Text, heading: Str, needs: [Need]) {
  if needs.is_empty() { return }
  out.add("  {printf.replace_control_chars(heading)}\n")
  for (right, component), alike in needs.group_by(need => (need.right, need.component)) {
    use = "{right} on {component}"
    countries = alike.map(need => Text(need.country)).join(" and ")
    out.add("    {printf.replace_control_chars(use)}, in {countries}\n")
  }
}

fn accounts_section(accounts: [Account]) -> Text {
  var out = "For the year, by license\n"
  for account in accounts {
    out.add("  {printf.replace_control_chars(account_line(account))}\n")
  }

  out
}

fn account_line(account: Account) -> Text {
  var steps: List<Text> = ["running {figure(account.running)}"]
  if account.discount > 0 { steps.push("volume discount {figure(account.discount)}") }
  adjusted = figure(account.total - account.fixed_fee)
  if account.adjustment > 0 { steps.push("raised to the minimum of {adjusted}") }
  if account.adjustment < 0 { steps.push("held to the maximum of {adjusted}") }
  if account.fixed_fee > 0 { steps.push("fixed fee {figure(account.fixed_fee)}") }

  devices = account.devices.with_noun("device")
  with_steps("{account.license}: {figure(account.total)} on {devices}", steps)
}

fn savings_section(savings: [Saving]) -> Text {
  var rows: List<List<Text>> = [["Saving from dropping", "per device", "in all"]]
  for saving in savings {
    rows.push(["  {saving.feature}", figure(saving.per_device), figure(saving.total)])
  }

  unicode.format_table(rows, [:left, :right, :right])
}

fn summary(assessment: Assessment) -> Text {
  var out = "Royalties on {assessment.devices.with_noun("device")}: "
  out.add("{figure(assessment.per_device)} per device, {figure(assessment.total)} in all\n")
  with_gaps = assessment.markets.count(market => not market.unlicensed.is_empty())
  if with_gaps > 0 {
    out.add("That leaves out the unlicensed rights in {with_gaps.with_noun("market")}.\n")
  }

  out
}

// Shows two places, or as many more as it takes to be exact.
fn figure(amount: Money) -> Text {
  digits = amount.text().without_trailing_zeros()
  (whole, fraction) = digits.cut('.')
  "{whole.with_commas()}.{(fraction else "").pad_end(2, '0')}"
}
