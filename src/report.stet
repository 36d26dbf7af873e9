// Words the library's answers for a planner.

import printf
import unicode
import ./wedding/billing { Charge, Shift }
import ./wedding/contract { Contract }
import ./wedding/cuts { Advice }
import ./wedding/late { LateDay, Length }
import ./wedding/outlook { Change, Outlook }
import ./wedding/plan { Plan }
import ./wedding/prebooking { Window }
import ./wedding/quote { Bill, Breach, Quote }
import ./wedding/spare { Spare }
import ./wedding/timeline { Event }
import ./wedding/units { Money, Span }

// Names come from the plan's file, and mustn't be able to control the terminal.
fn line(text: Str) -> Text { printf.replace_control_chars(text) + "\n" }

fn money(amount: Money) -> Text { amount.text().with_commas() }

table heading(charge: Charge) -> Str {
  :base        => "Base"
  :overtime    => "Overtime"
  :late_night  => "Late night"
  :meal_breaks => "Meal breaks"
  :curfew_fees => "Curfew fees"
}

pub fn day(plan: Plan, quote: Quote) -> Text {
  sections: List<Text> = match quote.outcome {
    :possible(bill) => [span_table(plan, bill), charge_table(plan, bill), total(plan, bill.total)]
    :impossible(breaches) => [impossible(breaches)]
  }

  event_table(plan, quote.times) + "\n" + sections.join("\n")
}

// The events are listed as they happen, and in the plan's order if they start together.
fn event_table(plan: Plan, times: [Span]) -> Text {
  var rows: List<List<Text>> = [["Event", "Time"]]
  for id in plan.events_by(id => times[id].start) {
    moved = times[id].start - plan.events[id].earliest.minute
    rows.push([
      plan.events[id].name,
      "{times[id]}",
      if moved > 0 { "{moved} min late" } else { "" },
    ])
  }

  unicode.format_table(rows, [])
}

fn span_table(plan: Plan, bill: Bill) -> Text {
  var rows: List<List<Text>> = [["Vendor", "On the clock", "Overtime"]]
  for at, booking in plan.bookings {
    for shift in bill.invoices[at].shifts {
      rows.push([
        booking.contract.vendor,
        "{shift.span}",
        describe_overtime(booking.contract, shift),
      ])
    }
  }

  unicode.format_table(rows, [])
}

fn describe_overtime(contract: Contract, shift: Shift) -> Text {
  if shift.overtime_minutes == 0 { return "none" }
  "{shift.overtime_minutes} min, billed as {shift.overtime_blocks} x {contract.overtime.block_minutes}"
}

fn charge_table(plan: Plan, bill: Bill) -> Text {
  var rows: List<List<Text>> = [charge_row("Vendor", charge => heading(charge), "Total")]
  for at, invoice in bill.invoices {
    vendor = plan.bookings[at].contract.vendor
    rows.push(
      charge_row(vendor, charge => money_or_dash(invoice.amount(charge)), money(invoice.total()))
    )
  }

  unicode.format_table(rows, [:left, :right, :right, :right, :right, :right, :right])
}

fn charge_row(first: Str, cell: fn(Charge) -> Text, last: Str) -> List<Text> {
  var row: List<Text> = [first]
  for charge in Charge.all { row.push(cell(charge)) }
  row.push(last)
  row
}

fn money_or_dash(amount: Money) -> Text {
  if amount == 0 { "-" } else { money(amount) }
}

pub fn total(plan: Plan, amount: Money) -> Text {
  budget = plan.budget else return line("Total: {money(amount)}")
  verdict = if plan.is_over_budget(amount) { "{money(amount - budget)} over" } else { "within" }
  line("Total: {money(amount)}, which is {verdict} the budget of {money(budget)}")
}

pub fn impossible(breaches: [Breach]) -> Text {
  line("Impossible, whatever the budget:")
    + breaches.map(breach => line("  {describe_breach(breach)}")).join("")
}

fn describe_breach(breach: Breach) -> Text {
  action = match breach.by {
    :event(name) => "{name} ends"
    :vendor(name) => "{name} finishes"
  }

  "{action} at {breach.end}, past the hard curfew of {breach.curfew}"
}

pub fn outlook(plan: Plan, event: Event, outlook: Outlook) -> Text {
  free = describe_minutes(outlook.free_slack, is_at_least: outlook.free_slack == outlook.up_to)
  var text = line("{event.name} at {event.earliest}: {free} of free slack")
  text += jump_table(plan, outlook)
  for at, booking in plan.bookings {
    for window in outlook.prebooking[at] {
      text += describe_prebooking(booking.contract.vendor, window)
    }
  }

  text
}

// There may be more than the most that was tried.
fn describe_minutes(minutes: Int, is_at_least: Bool) -> Text {
  if is_at_least { "at least {minutes} min" } else { "{minutes} min" }
}

// The empty first column indents the table.
fn jump_table(plan: Plan, outlook: Outlook) -> Text {
  var rows = List<List<Text>>()
  for jump in outlook.jumps {
    causes = jump.changes.map(describe_change).join(", ")
    warning = if plan.is_over_budget(jump.total) { " (over budget)" } else { "" }
    rows.push(["", "+{jump.delay} min", money(jump.total), causes + warning])
  }

  if outlook.cutoff is some(cutoff) {
    rows.push([
      "",
      "+{cutoff.delay} min",
      "impossible",
      cutoff.breaches.map(describe_breach).join("; "),
    ])
  }

  unicode.format_table(rows, [:left, :right, :right])
}

fn describe_change(change: Change) -> Text {
  sign = if change.amount > 0 { "+" } else { "" }
  "{change.vendor} {heading(change.charge).lower_ascii()} {sign}{money(change.amount)}"
}

fn describe_prebooking(vendor: Str, window: Window) -> Text {
  until = if window.last_delay > window.first_delay { " to +{window.last_delay}" } else { "" }
  line(
    "  Prebooking another hour of {vendor} saves {money(window.saving)} at +{window.first_delay}{until} min"
  )
}

pub fn late_day(late: LateDay, spare: [Spare]) -> Text {
  var text = day(late.plan, late.quote) + line("As planned: {money(late.planned_total)}")
  if not spare.is_empty() {
    text += "\n" + line("With no cuts, and one event at a time:")
  }

  for free in spare {
    minutes = describe_minutes(free.minutes, free.is_at_least)
    text += line("{late.plan.events[free.event].name}: {minutes} to spare")
  }

  text
}

pub fn advice(late: LateDay, advised: Advice) -> Text {
  match advised {
    :no_cuts => line("No cuts are advised")
    :cannot_be_saved => line("No cuts can make the day possible")
    :cuts(lengths, with_cuts) => lengths.map(cut => describe_cut(late, cut)).join("")
      + line("With these cuts: {money(with_cuts)}")
  }
}

fn describe_cut(late: LateDay, cut: Length) -> Text {
  lost = late.minutes[cut.event] - cut.minutes
  line("Cut {late.plan.events[cut.event].name} by {lost} min, to {cut.minutes}")
}
